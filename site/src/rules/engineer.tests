import ./plots { Plot }

// Passes a tick with the engineer at work, and gives her order, if she had one.
pub fn work_a_tick(edit job: Works) -> Command? {
  order = next_command(job)
  if order is some(command) { job.obey(command) }
  job.step()
  order
}

fn work_until(edit job: Works, is_done: fn(Works) -> Bool) {
  while not is_done(job) {
    _ = work_a_tick(edit job)
    expect job.day() < 150
  }
}

pub fn work_until_verdict(edit job: Works) {
  work_until(edit job, now => now.verdict() != :leaning)
}

test "patience saves every tower, and a tower that's declared safe then stays as it is" {
  set_time_limit(120s)
  var job = Works(each(Plot.meadow, Plot.harbor, Plot.marsh), seed: each(1..4))
  work_until_verdict(edit job)
  expect job.verdict() == :safe and job.ground.spoil.size < 250
  expect not job.ground.cells.any(cell => cell is :cavity(_))

  lean = job.tower.lean
  for _ in 0..60 * ticks_per_day { job.step() }
  expect job.verdict() == :safe and (job.tower.lean - lean).abs() < degree / 100
}

test "she brings back a tower that has been tipped the other way" {
  var job = Works(:meadow)
  while job.tower.lean > -3 * degree {
    if job.drill.is_ready() { job.obey(:bite(Spot { column: 80, row: 14 })) }
    job.step()
    expect job.day() < 80
  }

  work_until_verdict(edit job)
  expect job.verdict() == :safe and job.drill.move.to.side() == :right
}

test "a weight takes the verdict back at once" {
  var job = Works(:meadow)
  work_until_verdict(edit job)
  job.obey(:add_weight)
  expect job.verdict() == :leaning
}

test "a tower isn't declared safe while the drill is on its way to bites that will topple it" {
  set_time_limit(120s)
  var job = Works(:marsh)
  work_until(edit job, now => now.watch.calm_ticks >= 415)
  rows: [grid.Row; _] = [26, 29, 32, 35]
  for row in rows { job.obey(:bite(Spot { column: 75, row })) }
  while job.verdict() == :leaning and job.day() < 600 { job.step() }
  expect job.verdict() == :fallen
}

test "she lifts the weights that have dragged a tower over before she drills, and saves it" {
  set_time_limit(120s)
  var job = Works(:marsh, seed: 2)
  work_until_verdict(edit job)
  while job.day() < 76 { job.step() }
  expect job.verdict() == :safe
  for _ in 0..6 { job.obey(:add_weight) }
  while job.day() < 314 { job.step() }
  expect -7_560_000 <= job.tower.lean < -7_550_000 and job.tower.weights == -6

  while job.verdict() == :leaning and job.day() < 500 {
    _ = work_a_tick(edit job)
    if job.tower.weights < 0 and job.tower.lean < 0 {
      expect job.day() < 318 and job.ground.spoil.size == 105
    }
  }

  expect job.verdict() == :safe
}

test "called at once on a first visit, she takes 75, 95 and 105 grains to save the three towers" {
  (plot, seed, grains) = each((Plot.meadow, 1, 75), (Plot.harbor, 2, 95), (Plot.marsh, 2, 105))
  var job = Works(plot, seed: seed)
  work_until_verdict(edit job)
  expect job.verdict() == :safe and job.ground.spoil.size == grains
}
