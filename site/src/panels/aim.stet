// The reading at the aim, which says what a bite is worth.
import ../rules/footing
import ../rules/grid { Spot }
import ../rules/watch { lean_limit }
import ../rules/works { Works }
import ./words

// These are in grains from the tower's middle. Near the slab's edge, a cavity may rise on either
// side of it, so there's no telling what a bite will do.
const edge_begins = 26.0
const edge_ends = 36.0

// Describes the bite that the drill would take if it were sent to `wanted`, as the ground lies now.
pub fn reading(job: Works, wanted: Spot) -> Text? {
  tip = try job.aim_for(wanted)
  taken = job.ground.would_take(tip)
  if taken.is_empty() { return "Only cavities here. Move the aim, or wait." }

  has_clay = taken.any(spot => job.ground.at(spot) is :grain(grain) and grain.soil == :clay)
  soil = if has_clay { "Clay" } else { "Sand" }
  distance = footing.offset_of(tip.column).abs()
  if distance > edge_ends { return "{soil}, beside the tower: it does little." }

  warning = if job.tower.lean * grid.sign_of(tip.side()) > lean_limit { " Low side!" } else { "" }
  if distance >= edge_begins {
    return "{soil}, near the edge: it may do much or little.{warning}"
  }

  turn = taken.sum(spot => footing.turn_for_one_grain(spot.column))
  "{soil}, about {words.lean_of(turn)}.{warning}"
}
