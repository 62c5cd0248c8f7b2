pub fn cavity_count(ground: Ground) -> Int { ground.cells.count(cell => cell is :cavity(_)) }

fn all_sand() -> Ground {
  Ground(List.filled_by(grid.cell_count, id => Cell.grain(Grain { id, soil: :sand })))
}

test "a bite takes the five grains at the tip, and leaves cavities" {
  var ground = all_sand()
  ground.bite(Spot { column: 7, row: 2 }, 40)
  expect ground.spoil.map(grain => grain.id).sorted() == [215, 422, 423, 424, 631]
  expect ground.at(Spot { column: 8, row: 2 })
    == :cavity(Cavity { left_by: Grain { id: 424, soil: :sand }, opened_at: 40 })
  expect ground.cells.count(Cell.is_grain) == grid.cell_count - 5
}

test "a second bite in the same place finds nothing" {
  var ground = all_sand()
  for now in 0..2 { ground.bite(Spot { column: 7, row: 2 }, now) }
  expect ground.spoil.size == 5
}

test "a bite at the edge doesn't wrap round to the other side" {
  var ground = all_sand()
  ground.bite(Spot { column: 0, row: 1 }, 0)
  expect ground.spoil.map(grain => grain.id).sorted() == [0, 208, 209, 416]
}

test "once the buckets are full, grains stay in the ground" {
  var ground = all_sand()
  for index in 0..1000 { ground.bite(grid.spot_of(index), 0) }
  expect ground.spoil.size == 480
  expect ground.cells.count(Cell.is_grain) == grid.cell_count - 480
}

test "with room for only a few more grains, it's known which ones a bite would take" {
  room = each(0..=5)
  var ground = all_sand(), index = 0

  // Once the top row is gone, each of these bites finds just one grain.
  while ground.spoil.size < 480 - room {
    ground.bite(grid.spot_of(index), 0)
    index += 1
  }

  tip = Spot { column: 7, row: 40 }
  foreseen = ground.would_take(tip).map(spot => ground.at(spot))
  ground.bite(tip, 0)
  expect foreseen.size == room and foreseen == ground.spoil[480 - room..].map(Cell.grain)
}

test "venting opens a cavity to the air, but never removes a grain" {
  var ground = all_sand()
  ground.bite(Spot { column: 7, row: 0 }, 0)
  ground.vent(Spot { column: 7, row: 0 })
  ground.vent(Spot { column: 20, row: 0 })
  expect ground.top(7) == 1 and ground.top(20) == 0
}
