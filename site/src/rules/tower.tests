import ./engineer
import ./plots { Plot }
import ./works { Works }

// Leaves a tower alone with some weights on it, and gives the day and the lean at which it falls.
fn fall_of(plot: Plot, weights: Int) -> (Int, Int) {
  var works = Works(plot)
  for _ in 0..weights { works.obey(:add_weight) }
  while works.verdict() == :leaning and works.day() < 2000 { works.step() }

  expect works.verdict() == :fallen and 8_000_000 <= works.tower.lean.abs() < 8_020_000
  (works.day(), works.tower.lean)
}

test "a tower falls at 8° to either side, and not a hair sooner" {
  side = each(-1, 1)
  expect Tower { lean: side * 8_000_000, depth: 16.0, softness: 0 }.has_fallen()
  expect not Tower { lean: side * 7_999_999, depth: 16.0, softness: 0 }.has_fallen()
}

test "left alone, each tower falls the way that it leans, and soonest on the softest ground" {
  (meadow, harbor, marsh) = (fall_of(:meadow, 0), fall_of(:harbor, 0), fall_of(:marsh, 0))
  expect meadow.0 > harbor.0 > marsh.0 > 26
  expect meadow.1 > 0 and harbor.1 < 0 and marsh.1 > 0
}

test "weights at least double a tower's time, but don't save it" {
  set_time_limit(120s)
  plot = each(Plot.meadow, Plot.harbor, Plot.marsh)
  (bare, one, six) = (fall_of(plot, 0), fall_of(plot, 1), fall_of(plot, 6))
  expect bare.0 < one.0 < six.0 and six.0 >= 2 * bare.0
  expect six.1 * plot.lean > 0
}

// Eases the meadow's tower to about this lean, stacks six weights on it, and lets it settle.
fn weighted_at(lean: Int) -> Works {
  var works = Works(:meadow)
  while works.tower.lean > lean {
    works.obey(:bite(grid.Spot { column: 80, row: 14 }))
    for _ in 0..60 { works.step() }
  }

  for _ in 0..6 { works.obey(:add_weight) }
  for _ in 0..600 { works.step() }
  works
}

test "six weights hold a tower still at 3°, and drag one at 1° over the other way" {
  set_time_limit(120s)
  var held = weighted_at(3 * degree), dragged = weighted_at(degree)
  lean = held.tower.lean
  expect lean > 2 * degree and dragged.tower.lean > 0
  for _ in 0..10_000 {
    held.step()
    dragged.step()
  }

  expect held.tower.lean == lean and dragged.tower.lean < 0
}

test "up to six weights go on the high side, and come off again" {
  (plot, full_stack) = each((Plot.meadow, -6), (Plot.harbor, 6))
  var tower = Tower(plot.ground(), 0)
  for _ in 0..9 { tower.add_weight() }
  expect tower.weights == full_stack
  for _ in 0..9 { tower.lift_weight() }
  expect tower.weights == 0
}

test "a stack on the low side has to come off before another is begun" {
  var tower = Tower { lean: -degree, depth: 16.0, weights: -1, softness: 0 }
  tower.add_weight()
  expect tower.weights == -1
  tower.lift_weight()
  tower.add_weight()
  expect tower.weights == 1
}

test "the tower comes to rest on its bed, bent back by 0.05° for each weight" {
  var ground = Plot.meadow.ground(), rng = random.new(1)
  var tower = Tower { lean: degree, depth: 12.0, weights: -2, softness: 0 }
  for _ in 0..400 { tower.step(edit ground, edit rng) }
  bed = Footing.on(ground)
  expect (tower.lean - (bed.lean() - 100_000)).abs() < 16
    and (tower.depth - bed.depth).abs() < 0.001
}

// Taps 20.5 grains left every 6 days, 50 times, going round five depths from 18.5 to 30.5.
fn after_slow_bites() -> Works {
  var works = Works(:marsh, seed: 2)
  for bite in 0..50 {
    works.obey(:bite(grid.Spot { column: 83, row: 28 + bite % 5 * 3 }))
    for _ in 0..6 * 20 { works.step() }
  }

  works
}

test "a tower that's left alone after a long game of slow bites still creeps, and falls" {
  set_time_limit(120s)
  var works = after_slow_bites()
  while works.verdict() == :leaning and works.day() < 500 { works.step() }
  expect works.verdict() == :fallen and works.tower.lean > 0 and works.day() < 500
  expect works.ground.cells.count(cell => cell.is_grain()) + works.ground.spoil.size
    == Works(:marsh).ground.cells.count(cell => cell.is_grain())
}

fn saved_marsh() -> Works {
  var works = Works(:marsh, seed: 2)
  engineer.work_until_verdict(edit works)
  works
}

// Drags the tower over with six weights until it leans this far toward them, and lifts them.
fn swing(edit works: Works, lean: Int) {
  for _ in 0..6 { works.obey(:add_weight) }
  (way, last_day) = (Int(works.tower.weights).clamp(-1, 1), works.day() + 160)
  while works.tower.lean * way < lean and works.day() < last_day { works.step() }
  expect works.tower.lean * way >= lean
  for _ in 0..6 { works.obey(:lift_weight) }
}

test "weights swing a tower to and fro 25 times, and no swing takes more than 160 days" {
  set_time_limit(240s)
  var works = saved_marsh()
  for earlier in 0..25 {
    swing(edit works, degree)
    expect (works.tower.lean < 0) == (earlier % 2 == 0)
  }
}

test "after years of swings and any number of bites, weights and the creep work as fast as ever" {
  set_time_limit(240s)
  (swings, grains) = each((17, 480), (18, 480), (20, 200), (41, 0))
  var works = saved_marsh(), rng = random.new(swings)
  for _ in 0..swings { swing(edit works, degree) }

  // These bites are near the middle or beside the slab, so they leave the tower nearly upright.
  while works.ground.spoil.size < grains {
    distance = if rng.chance(0.7) { rng.below(12) } else { 38 + rng.below(4) }
    column = grid.middle + grid.sign_of(works.tower.high_side()) * distance
    works.obey(:bite(grid.Spot { column, row: rng.below(grid.rows) }))
    for _ in 0..100 { works.step() }
  }

  for _ in 0..400 { works.step() }
  swing(edit works, 1_800_000)
  for _ in 0..100 { works.step() }

  // On the marsh, a fresh tower's lean beyond 1° doubles in about 102 days.
  (start, doublings) = (works.day(), (7e6 / F64(works.tower.lean.abs() - degree)).log2())
  while works.verdict() == :leaning and works.day() < start + 1000 { works.step() }
  expect works.verdict() == :fallen and 90.0 < F64(works.day() - start) / doublings < 115.0
}
