import ./footing { degree }
import ./ground { Grain, cavity_count }

fn pass_days(edit works: Works, days: Int) {
  for _ in 0..days * ticks_per_day { works.step() }
}

// Bites under the high side until the tower looks upright, with no thought for what's still to
// settle. `depth_of` chooses the row for each bite.
fn drill_until_upright(edit works: Works, depth_of: fn(Int) -> Int) {
  var bites = 0
  while works.tower.lean > degree / 2 and works.day() < 200 {
    if works.drill.is_ready() {
      spot = grid.spot_at(74 + bites % 5 * 3, depth_of(bites)) else panic("off the grid")
      works.obey(:bite(spot))
      bites += 1
    }

    works.step()
  }
}

test "the drill's first aim is under the high side, whichever way the tower leans" {
  works = Works(each(Plot.meadow, Plot.harbor, Plot.marsh))
  expect works.drill.aim() == under_edge(works.tower.high_side())
}

test "impatience in clay tips the tower the other way" {
  var works = Works(:meadow)
  drill_until_upright(edit works, bites => 30 + bites / 5 % 3 * 3)
  pass_days(edit works, 45)
  expect works.tower.lean < -2 * degree and works.verdict() == :leaning
}

test "the same haste in sand leaves it nearly upright" {
  var works = Works(:meadow)
  drill_until_upright(edit works, _ => 14)
  pass_days(edit works, 45)
  expect works.tower.lean.abs() < degree
}

test "a fallen tower takes no more orders, and its record ends" {
  var works = Works(:marsh)
  pass_days(edit works, 60)
  expect works.verdict() == :fallen and works.day() < 60
  works.obey(:add_weight)
  works.obey(:bite(under_edge(:left)))
  expect works.tower.weights == 0 and works.drill.orders.is_empty()
}

test "in a game, a bite's cavities close within 2 days in sand, and take 7 to 20 in clay" {
  (row, soil, soonest, latest) = each((20, Soil.sand, 1, 40), (34, Soil.clay, 140, 400))
  var works = Works(:meadow)
  works.obey(:bite(Spot { column: 80, row }))
  while works.ground.spoil.is_empty() and works.day() < 3 { works.step() }
  expect works.watch.latest().bite == soil
  for age in 0..=latest {
    if age < soonest { expect cavity_count(works.ground) == 5 }
    if age == latest { expect cavity_count(works.ground) == 0 }
    works.step()
  }
}

test "a bite is recorded as clay if it took any, and as sand only if it took nothing else" {
  // These are 20.5 grains left of the middle, and 15.5, 13.5 and 38.5 below the lawn.
  (plot, row, of_clay, mark) = each(
    (Plot.meadow, 25, 2, Soil.clay),
    (Plot.meadow, 23, 0, Soil.sand),
    (Plot.marsh, 48, 1, Soil.clay),
  )
  var works = Works(plot)
  works.obey(:bite(Spot { column: 83, row }))
  while works.drill.has_errands() { works.step() }
  expect works.ground.spoil.size == 5
  expect works.ground.spoil.count(grain => grain.soil == :clay) == of_clay
  expect works.watch.latest().bite == mark
}

test "after a stop, the game goes on as if only the bites that were made had been ordered" {
  set_time_limit(120s)
  (ticks, made) = each((0, 0), (10, 0), (11, 1), (37, 1), (38, 2), (70, 2))
  var stopped = Works(:meadow)
  stopped.obey(:add_weight)
  var plain = copy stopped
  for k, column in [80, 83, 124, 89] {
    stopped.obey(:bite(Spot { column, row: 34 }))
    if k < made { plain.obey(:bite(Spot { column, row: 34 })) }
  }

  for tick in 0..500 {
    if tick == ticks { stopped.obey(:stop_drill) }
    stopped.step()
    plain.step()
  }

  expect stopped.ground.spoil.size == made * 5 and stopped.ground.cells == plain.ground.cells
  expect stopped.watch == plain.watch and stopped.tower == plain.tower
}

fn all_grains(ground: Ground) -> List<Grain> {
  buried = ground.cells.filter_map(cell => if cell is :grain(grain) { grain } else { none })
  (buried + ground.spoil).sorted_by(grain => grain.id)
}

test "whatever a player does, each grain is still there, once" (
  plot: Plot,
  commands: List<Command>,
) {
  var works = Works(plot)
  grains = all_grains(works.ground)
  for command in commands {
    works.obey(command)
    pass_days(edit works, 1)
  }

  expect all_grains(works.ground) == grains and works.ground.starting_count == grains.size
}

test "a player who rocks the tower to and fro fills the buckets, and then can't drill" {
  set_time_limit(120s)
  var works = Works(each(Plot.meadow, Plot.harbor)), rng = random.new(each(0..3))
  grains = all_grains(works.ground)
  while works.ground.has_room_for_spoil() {
    column = grid.middle + grid.sign_of(works.tower.high_side()) * rng.below(30)
    spot = grid.spot_at(column, rng.below(grid.rows)) else panic("off the grid")
    if works.drill.is_ready() { works.obey(:bite(spot)) }
    works.step()
    expect works.verdict() == :leaning
  }

  pass_days(edit works, 25)
  expect works.ground.spoil.size == 480 and works.aim_for(under_edge(:left)) is none
  expect all_grains(works.ground) == grains

  // The ground goes on settling after the last bite.
  expect cavity_count(works.ground) == 0
}

test "the arrow keys get across a column where the sunken slab leaves nothing in reach" {
  set_time_limit(120s)
  var works = Works(:meadow), pointed_at = Spot { column: 102, row: 23 }
  while works.aim_for(Spot { column: 104, row: 23 }) is not none {
    if works.drill.is_ready() { works.obey(:bite(pointed_at)) }
    works.step()
  }

  expect works.verdict() == :leaning and works.ground.has_room_for_spoil()
  for _ in 0..10 { pointed_at = works.nudged(pointed_at, 2, 0) }
  expect pointed_at.column == 122
}
