// A leaning tower presses hardest on its low edge, and squeezes the soil out from under it. That
// makes it lean further, which makes it press harder still.
import math { pi }
import random { Rng }
import ./footing
import ./grid { Column, Side, Spot }
import ./ground { Ground, has_only_shifted }

// Every column under the slab has soil to give, and room to take more.
pub spec fn has_soft_bed(ground: Ground) -> Bool {
  every column: Column {
    if 72 <= column < 136 {
      0 < ground.top(column) < 55
        and ground.at(Spot { column, row: ground.top(column) }).is_soil()
        and ground.at(Spot { column, row: ground.top(column) + 1 }).is_soil()
    }
  }
}

// One of the slab's last 12 columns on this side has sunk by a grain. The rest of its bed is as
// high as it was, but perhaps at the very middle, which has next to no say in the lean.
pub spec fn has_given_way(before: Ground, after: Ground, side: Side) -> Bool {
  any sunk: Column {
    (if side == :left { 72 <= sunk < 84 } else { 124 <= sunk < 136 })
      and (every column: Column {
        if 72 <= column < 103 or 105 <= column < 136 {
          after.top(column) == before.top(column) + Int(column == sunk)
        }
      })
  }
}

// Each grain along a curved line moves up one place, from under the slab's edge to the lawn beside
// it, which heaves by one grain. Nothing moves if rock is in the way or the heap is too high.
pub fn squeeze_out(edit ground: Ground, side: Side, edit rng: Rng) {
  claim has_only_shifted(old ground, ground)

  // The harm would be a tower that stops creeping because of what has heaved or sunk before.
  claim if has_soft_bed(old ground) { has_given_way(old ground, ground, side) }

  inlet = column_from_edge(side, -rng.below(12))
  outlet = column_from_edge(side, 2 + rng.below(14))
  var gap = grid.spot_at(outlet, ground.top(outlet) - 1) else return
  line = slip_line(ground, outlet, inlet, 5 + rng.below(9)) else return
  if not line.all(spot => ground.at(spot).is_soil()) { return }
  for spot in line {
    ground.exchange(gap, spot)
    gap = spot
  }
}

// Counts outward from the slab's last column on one side.
fn column_from_edge(side: Side, distance: Int) -> Column {
  match side {
    :left => footing.first_column - distance
    :right => footing.end_column - 1 + distance
  }
}

// An unbroken line of cells from the top of one column to the top of another, which sags `dip` rows
// below the lowest ground between them. It's none if it would leave the grid.
fn slip_line(ground: Ground, from: Column, to: Column, dip: Int) -> List<Spot>? {
  var lowest = 0
  for column in min(from, to)..=max(from, to) { lowest = max(lowest, ground.top(column)) }

  span = (to - from).abs()
  var line = List<Spot>(), row = ground.top(from)
  for k in 0..=span {
    column: Column = if from < to { from + k } else { from - k }
    sag = F64(dip) * (pi * (F64(k) + 0.5) / F64(span)).sin()
    last_row = if k == span { ground.top(column) } else { lowest + sag.to_int_clamped(-dip, dip) }
    line.push(try grid.spot_at(column, row))
    while row != last_row {
      decreases (last_row - row).abs()

      row += (last_row - row).clamp(-1, 1)
      line.push(try grid.spot_at(column, row))
    }
  }

  line
}
