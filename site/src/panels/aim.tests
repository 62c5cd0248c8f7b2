import random
import ../rules/plots { Plot }

// Places are in grains from the tower's middle, and below the lawn.
fn place(x: F64, y: F64) -> Spot {
  grid.spot_at((x + 104.0).to_int_clamped(), (y + 10.0).to_int_clamped()) else panic("off the grid")
}

test "the reading gives the soil, and then goes by the distance from the tower's middle" {
  (x, y, line) = each(
    (-20.5, 13.5, "Sand, about 0.27° left."),
    (-20.5, 15.5, "Clay, about 0.27° left."),
    (20.5, 24.5, "Clay, about 0.27° right. Low side!"),
    (-25.5, 24.5, "Clay, about 0.34° left."),
    (-26.5, 24.5, "Clay, near the edge: it may do much or little."),
    (35.5, 24.5, "Clay, near the edge: it may do much or little. Low side!"),
    (-36.5, 13.5, "Sand, beside the tower: it does little."),
    (36.5, 24.5, "Clay, beside the tower: it does little."),
  )
  expect reading(Works(:meadow), place(x, y)) == line
}

test "a place that's out of reach reads as the one that the drill would go to" {
  works = Works(:meadow)
  expect reading(works, place(-20.5, 0.5)) == "Sand, about 0.27° left."
  expect reading(works, place(-90.5, 24.5)) == "Clay, beside the tower: it does little."
}

test "a place that has just been bitten has only cavities, and one beside it has fewer grains" {
  var works = Works(:meadow)
  works.obey(:bite(place(-20.5, 24.5)))
  while works.drill.has_errands() { works.step() }
  expect reading(works, place(-20.5, 24.5)) == "Only cavities here. Move the aim, or wait."

  // Those left are 21.5, 21.5 and 22.5 from the middle.
  expect reading(works, place(-21.5, 24.5)) == "Clay, about 0.18° left."
}

test "there's no reading after a fall" {
  var works = Works(:marsh)
  while works.verdict() != :fallen { works.step() }
  expect reading(works, place(-20.5, 24.5)) is none
}

// README.md's rule for the reading, worked out by really taking the bite from a copy of the ground.
fn plain_reading(works: Works, wanted: Spot) -> Text? {
  tip = try works.aim_for(wanted)
  var bitten = copy works.ground
  bitten.bite(tip, works.now())
  grains = bitten.spoil[works.ground.spoil.size..]
  if grains.is_empty() { return "Only cavities here. Move the aim, or wait." }

  var offsets = 0.0
  for grain in grains {
    index = works.ground.cells.find(Cell.grain(grain)) else panic("it wasn't in the ground")
    offsets += F64(index % 208) - 103.5
  }

  // The squares of the offsets of the slab's 64 columns add up to 21,840.
  turn = (offsets.abs() / 21_840.0 * 5729.578).ceil() / 100.0
  way = if offsets < 0.0 { " left" } else if offsets > 0.0 { " right" } else { "" }
  x = F64(tip.column) - 103.5
  is_low = (x < 0.0 and works.tower.lean < -500_000) or (x > 0.0 and works.tower.lean > 500_000)
  (if grains.any(grain => grain.soil == :clay) { "Clay" } else { "Sand" })
    + (if x.abs() < 26.0 {
      ", about {turn.to_fixed(2)}°{way}."
    } else if x.abs() <= 36.0 {
      ", near the edge: it may do much or little."
    } else {
      ", beside the tower: it does little."
    })
    + (if is_low and x.abs() <= 36.0 { " Low side!" } else { "" })
}

test "the reading is true of a real bite, as a tower is rocked until the buckets are full" {
  set_time_limit(120s)
  var works = Works(each(Plot.meadow, Plot.harbor)), rng = random.new(each(0..2))
  while works.ground.has_room_for_spoil() {
    if works.drill.is_ready() {
      // Those beside the last bite have cavities among their grains.
      last = works.drill.move.to
      for column in 60..148 {
        wanted = grid.spot_at(column, last.row + rng.below(3) - 1) else continue
        expect reading(works, wanted) == plain_reading(works, wanted)
      }

      x = F64(grid.sign_of(works.tower.high_side()) * rng.below(30))
      works.obey(:bite(place(x, F64(rng.below(45)))))
    }

    works.step()
    expect works.verdict() == :leaning
  }

  expect reading(works, place(-20.5, 24.5)) is none
}
