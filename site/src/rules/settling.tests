import ./ground { cavity_count }
import ./plots { Plot }

const in_sand = Spot { column: 80, row: 20 }
const in_clay = Spot { column: 80, row: 34 }

fn settle_during(edit ground: Ground, first_day: Int, end_day: Int) {
  var rng = random.new(first_day)
  for now in first_day * ticks_per_day..end_day * ticks_per_day {
    settle(edit ground, now, edit rng)
  }
}

test "a cavity in sand closes within two days" {
  var ground = Plot.meadow.ground()
  ground.bite(in_sand, 0)
  expect ground.spoil.all(grain => grain.soil == :sand) and cavity_count(ground) == 5
  settle_during(edit ground, 0, 2)
  expect cavity_count(ground) == 0
}

test "a cavity in clay is untouched after a week, and gone within three" {
  var ground = Plot.meadow.ground()
  ground.bite(in_clay, 0)
  expect ground.spoil.all(grain => grain.soil == :clay)
  settle_during(edit ground, 0, 7)
  expect cavity_count(ground) == 5
  settle_during(edit ground, 7, 21)
  expect cavity_count(ground) == 0
}

test "a bite under the high side eases the slab back, but only once it has closed" {
  var ground = Plot.meadow.ground()
  settle_during(edit ground, 0, 1)
  before = Footing.on(ground).lean()
  ground.bite(in_clay, ticks_per_day)
  settle_during(edit ground, 1, 8)
  expect Footing.on(ground).lean() == before
  settle_during(edit ground, 8, 26)
  expect 200_000 < before - Footing.on(ground).lean() < 400_000
}

test "pressing the bed flat doesn't change the lean" {
  var ground = Plot.meadow.ground()
  for _ in 0..8 { shift_top(edit ground, 80, 10) }
  (before, hollow) = (Footing.on(ground).lean(), ground.top(80))
  for _ in 0..50 { press_bed(edit ground) }
  expect Footing.on(ground).lean() == before and ground.top(80) < hollow - 5
}

test "after any bites, the ground comes to rest with no holes, and close under the slab" (
  bites: [(u8, u8); 30],
) {
  var ground = Plot.harbor.ground()
  rock = ground.cells.map(cell => cell == :rock)
  for (x, y) in bites {
    ground.bite(Spot { column: 60 + Int(x) % 88, row: 14 + Int(y) % 40 }, 0)
  }

  // By now every cavity is due, so they all close at once.
  settle_during(edit ground, 30, 36)
  rested = copy ground.cells
  settle_during(edit ground, 36, 37)
  expect ground.cells == rested and cavity_count(ground) == 0
  expect ground.cells.map(cell => cell == :rock) == rock
  for index in grid.columns..grid.cell_count {
    expect ground.cells[index] != :air or ground.cells[index - grid.columns] == :air
  }

  slab = Footing.on(ground)
  for column in footing.first_column..footing.end_column {
    expect (slab.underside(column) - F64(ground.top(column))).abs() < 1.1
  }
}

test "a heap on the lawn slumps until no step is more than one grain high" {
  (from, heap) = each((60, 50), (150, 160))
  var ground = Plot.meadow.ground()
  for _ in 0..6 { shift_top(edit ground, from, heap) }
  settle_during(edit ground, 0, 2)
  for column in min(from, heap) - 5..max(from, heap) + 5 {
    expect (ground.top(column) - ground.top(column + 1)).abs() <= 1
  }
}
