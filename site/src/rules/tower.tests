import ./calendar { ticks_per_day }
import ./plots { Plot }
import ./settling

// Leaves a tower alone with some weights on it, and gives the day and the lean at which it falls.
fn fall_of(plot: Plot, weights: Int) -> (Int, Int) {
  var ground = plot.ground(), rng = random.new(1), now = 0
  var tower = Tower(ground, plot.softness)
  for _ in 0..weights { tower.add_weight() }
  while not tower.has_fallen() and now < 2000 * ticks_per_day {
    settling.settle(edit ground, now, edit rng)
    tower.step(edit ground, edit rng)
    now += 1
  }

  expect tower.has_fallen()
  (now / ticks_per_day, tower.lean)
}

test "a tower falls at 8° to either side, and not a hair sooner" {
  side = each(-1, 1)
  expect Tower { lean: side * 8_000_000, depth: 16.0, softness: 0 }.has_fallen()
  expect not Tower { lean: side * 7_999_999, depth: 16.0, softness: 0 }.has_fallen()
}

test "left alone, each tower falls the way that it leans, and soonest on the softest ground" {
  (meadow, harbor, marsh) = (fall_of(:meadow, 0), fall_of(:harbor, 0), fall_of(:marsh, 0))
  expect meadow.0 > harbor.0 > marsh.0 > 25
  expect meadow.1 > 0 and harbor.1 < 0 and marsh.1 > 0
}

test "weights at least double a tower's time, but don't save it" {
  plot = each(Plot.harbor, Plot.marsh)
  expect fall_of(plot, 6).0 >= 2 * fall_of(plot, 0).0
}

test "up to six weights go on the high side, and come off again" {
  (plot, full_stack) = each((Plot.meadow, -6), (Plot.harbor, 6))
  var tower = Tower(plot.ground(), 0)
  for _ in 0..9 { tower.add_weight() }
  expect tower.weights == full_stack
  for _ in 0..9 { tower.lift_weight() }
  expect tower.weights == 0
}

test "a stack on the low side has to come off before another is begun" {
  var tower = Tower { lean: -degree, depth: 16.0, weights: -1, softness: 0 }
  tower.add_weight()
  expect tower.weights == -1
  tower.lift_weight()
  tower.add_weight()
  expect tower.weights == 1
}
