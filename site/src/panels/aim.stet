// The reading at the aim, which says what a bite is worth.
import ../rules/footing
import ../rules/grid { Spot }
import ../rules/ground { Cell }
import ../rules/watch { lean_limit }
import ../rules/works { Works }
import ./words

// These are in whole grains from the tower's middle. Near the slab's edge, a cavity may rise on
// either side of it, so there's no telling what a bite will do.
const edge_begins = 26
const edge_ends = 36

// Describes the bite that the drill would take if it were sent to `wanted`, as the ground lies now.
pub fn reading(works: Works, wanted: Spot) -> Text? {
  claim (result is none) == (works.aim_for(wanted) is none)

  // The harm would be to call a bite sand that has clay in it, or not to warn of the low side.
  claim if result is some(line) and works.aim_for(wanted) is some(aim) {
    line.starts_with("Clay") == (any spot in works.ground.would_take(aim) {
      works.ground.at(spot) is :grain(grain) and grain.soil == :clay
    })
  }

  claim if result is some(line)
      and works.aim_for(wanted) is some(aim)
      and not works.ground.would_take(aim).is_empty()
      and ((68 <= aim.column < 104 and works.tower.lean < -500_000)
        or (104 <= aim.column < 140 and works.tower.lean > 500_000)) {
    line.ends_with(" Low side!")
  }

  tip = try works.aim_for(wanted)
  taken = works.ground.would_take(tip)
  if taken.is_empty() { return "Only cavities here. Move the aim, or wait." }

  has_clay = taken.any(spot => is_clay(works.ground.at(spot)))
  soil = if has_clay { "Clay" } else { "Sand" }
  distance = max(grid.middle - 1 - tip.column, tip.column - grid.middle)
  if distance >= edge_ends { return "{soil}, beside the tower: it does little." }

  warning = if works.tower.lean * grid.sign_of(tip.side()) > lean_limit { " Low side!" } else { "" }
  if distance >= edge_begins {
    return "{soil}, near the edge: it may do much or little.{warning}"
  }

  turn = taken.sum(spot => footing.turn_for_one_grain(spot.column))
  "{soil}, about {words.lean_of(turn)}.{warning}"
}

fn is_clay(cell: Cell) -> Bool { cell is :grain(grain) and grain.soil == :clay }
