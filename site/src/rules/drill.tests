import random
import ./plots { Plot }
import ./works { Works }

const near = Spot { column: 80, row: 24 }
const deep = Spot { column: 90, row: 40 }
const across = Spot { column: 130, row: 30 }

// The tick and the place of each bite.
fn bites_for(orders: [Spot]) -> List<(Int, Spot)> {
  var drill = Drill(near), bites = List<(Int, Spot)>()
  for spot in orders { drill.order(spot) }
  for tick in 0..400 {
    if drill.step() is some(tip) { bites.push((tick, tip)) }
  }

  expect drill.phase == :parked and drill.is_ready()
  bites
}

expect bites_for([]).is_empty()
expect bites_for([deep, near]) == [(10, deep), (37, near)]

test "the drill stays in for a second bite at one place" {
  expect bites_for([deep, deep]) == [(10, deep), (21, deep)]
}

test "it's ready for another order only in the last two of a bite's eleven ticks" {
  var drill = Drill(near)
  drill.order(deep)
  while drill.step() is none { expect not drill.is_ready() }
  for tick in 0..11 {
    expect drill.tip() == deep and drill.is_ready() == (tick >= 9)
    _ = drill.step()
  }
}

test "the rig takes time to drive round the tower" { expect bites_for([across]) == [(51, across)] }

test "only four orders can wait" { expect bites_for([deep; 9]).size == 4 }

test "whenever it's stopped, it makes no more of those bites, and each new one once" {
  first = each(deep, across)
  new_orders = each([near, near, across, deep, near], [across, deep, deep, near, across])
  for stop_at in 0..130 {
    var drill = Drill(near)
    for spot in [first, first, across, deep] { drill.order(spot) }
    for _ in 0..stop_at { _ = drill.step() }
    drill.stop()
    expect not drill.has_errands()

    // The new orders come at once, while the rig is going back, or after it has parked.
    for pause in [0, 1, 2, 20, 50] {
      var stopped = copy drill, bites = List<Spot>(), waited = 0
      for _ in 0..pause { expect stopped.step() is none }
      if pause == 50 { expect stopped.phase == :parked }
      for spot in new_orders { stopped.order(spot) }
      for _ in 0..400 {
        waited += 1
        tip = stopped.step() else continue
        expect waited <= 68
        bites.push(tip)
        waited = 0
      }

      expect bites == new_orders[..4]
    }
  }
}

test "a bite can be called off until the tick that makes it" {
  var drill = Drill(near)
  drill.order(deep)
  for _ in 0..10 { expect drill.step() is none }
  var unstopped = copy drill
  drill.stop()
  expect unstopped.step() == deep and drill.step() is none
}

test "however often it's stopped on its way round, a rig goes back to where it set off from" {
  var drill = Drill(near)
  drill.order(across)
  for _ in 0..20 { _ = drill.step() }
  for _ in 0..21 {
    drill.stop()
    expect drill.step() is none
  }

  expect drill.phase == :parked and drill.move.to == near
}

test "however it's sent and stopped, it comes to rest where its auger last began to go in" {
  set_time_limit(120s)
  spots = [near, deep, across, Spot { column: 110, row: 45 }]
  var drill = Drill(near), reached = near, rng = random.new(each(0..40))
  pace = each(3, 10, 30)
  for _ in 0..1000 {
    if rng.below(pace * 2) == 0 { drill.stop() }
    if rng.below(pace) == 0 { drill.order(spots[rng.below(4)]) }
    _ = drill.step()
    if drill.phase == :sliding_in { reached = drill.move.to }

    var stopped = copy drill
    stopped.stop()
    for _ in 0..55 { expect stopped.aim() == reached and stopped.step() is none }

    expect stopped.phase == :parked and stopped.move.to == reached
  }
}

test "soil that's in reach is aimed at exactly" {
  ground = Plot.meadow.ground()
  spot = each(near, deep, across)
  expect reachable(ground, Footing.on(ground), spot) == spot
}

test "wherever it's pointed, the drill aims at soil and passes under the slab" (wanted: Spot) {
  ground = each(Plot.meadow, Plot.harbor, Plot.marsh).ground()
  slab = Footing.on(ground)
  aim = reachable(ground, slab, wanted) else panic("nothing is in reach")
  expect ground.at(aim).is_grain()
  expect_clear_of(slab, aim)
}

test "the drill still passes under the slab when the tower has sunk since it was sent" {
  set_time_limit(120s)
  var works = Works(each(Plot.meadow, Plot.harbor, Plot.marsh)), rng = random.new(1)
  while works.ground.has_room_for_spoil() and works.verdict() == :leaning {
    // Four orders are always waiting, and each is as shallow as it can be.
    column = grid.middle + grid.sign_of(works.tower.high_side()) * rng.below(32)
    works.obey(:bite(grid.spot_at(column, 0) else panic("off the grid")))
    works.step()
    if works.drill.tip() is some(tip) {
      expect_clear_of(Footing.tilted(works.tower.depth, works.tower.lean), tip)
    }
  }
}

fn expect_clear_of(slab: Footing, aim: Spot) {
  pivot_x = pivot_distance * F64(grid.sign_of(aim.side()))
  for column in footing.first_column..footing.end_column {
    along = (footing.offset_of(column) - pivot_x) / (footing.offset_of(aim.column) - pivot_x)
    if along <= 1.0 {
      expect pivot_row + along * (F64(aim.row) - pivot_row) > slab.underside(column) + 1.0
    }
  }
}

test "a press that's out of reach goes to the nearest place in its column, or in the last one" {
  ground = Plot.meadow.ground()
  (wanted, aim) = each(
    (Spot { column: 80, row: 0 }, Spot { column: 80, row: 20 }),
    (Spot { column: 0, row: 30 }, Spot { column: 62, row: 30 }),
    (Spot { column: 207, row: 30 }, Spot { column: 145, row: 30 }),
  )
  expect reachable(ground, Footing.on(ground), wanted) == aim
}
