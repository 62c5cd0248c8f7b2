import ./plots { Plot }

// Passes a tick with the engineer at work, and gives her order, if she had one.
pub fn work_a_tick(edit works: Works) -> Command? {
  order = next_command(works)
  if order is some(command) { works.obey(command) }
  works.step()
  order
}

fn work_until(edit works: Works, is_done: fn(Works) -> Bool) {
  while not is_done(works) {
    _ = work_a_tick(edit works)
    expect works.day() < 150
  }
}

pub fn work_until_verdict(edit works: Works) {
  work_until(edit works, now => now.verdict() != :leaning)
}

test "patience saves every tower, and a tower that's declared safe then stays as it is" {
  set_time_limit(120s)
  var works = Works(each(Plot.meadow, Plot.harbor, Plot.marsh), seed: each(1..4))
  work_until_verdict(edit works)
  expect works.verdict() == :safe and works.ground.spoil.size < 250
  expect not works.ground.cells.any(cell => cell is :cavity(_))

  lean = works.tower.lean
  for _ in 0..60 * ticks_per_day { works.step() }
  expect works.verdict() == :safe and (works.tower.lean - lean).abs() < degree / 100
}

test "she brings back a tower that has been tipped the other way" {
  var works = Works(:meadow)
  while works.tower.lean > -3 * degree {
    if works.drill.is_ready() { works.obey(:bite(Spot { column: 80, row: 14 })) }
    works.step()
    expect works.day() < 80
  }

  work_until_verdict(edit works)
  expect works.verdict() == :safe and works.drill.move.to.side() == :right
}

test "a weight takes the verdict back at once" {
  var works = Works(:meadow)
  work_until_verdict(edit works)
  works.obey(:add_weight)
  expect works.verdict() == :leaning
}

test "a tower isn't declared safe while the drill is on its way to bites that will topple it" {
  set_time_limit(120s)
  var works = Works(:marsh)
  work_until(edit works, now => now.watch.calm_ticks >= 415)
  rows: [grid.Row; _] = [26, 29, 32, 35]
  for row in rows { works.obey(:bite(Spot { column: 75, row })) }
  while works.verdict() == :leaning and works.day() < 600 { works.step() }
  expect works.verdict() == :fallen
}

test "she lifts the weights that have dragged a tower over before she drills, and saves it" {
  set_time_limit(120s)
  var works = Works(:marsh, seed: 2)
  work_until_verdict(edit works)
  while works.day() < 76 { works.step() }
  expect works.verdict() == :safe
  for _ in 0..6 { works.obey(:add_weight) }
  while works.day() < 314 { works.step() }
  expect -7_560_000 <= works.tower.lean < -7_550_000 and works.tower.weights == -6

  while works.verdict() == :leaning and works.day() < 500 {
    _ = work_a_tick(edit works)
    if works.tower.weights < 0 and works.tower.lean < 0 {
      expect works.day() < 318 and works.ground.spoil.size == 105
    }
  }

  expect works.verdict() == :safe
}

test "called at once on a first visit, she takes 75, 95 and 105 grains to save the three towers" {
  (plot, seed, grains) = each((Plot.meadow, 1, 75), (Plot.harbor, 2, 95), (Plot.marsh, 2, 105))
  var works = Works(plot, seed: seed)
  work_until_verdict(edit works)
  expect works.verdict() == :safe and works.ground.spoil.size == grains
}
