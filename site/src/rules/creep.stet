// A leaning tower presses hardest on its low edge, and squeezes the soil out from under it. That
// makes it lean further, which makes it press harder still.
import math { pi }
import random { Rng }
import ./creep_proofs { has_given_way, has_moved_soil, has_soft_bed, top_follows }
import ./footing
import ./grid { Column, Side, Spot }
import ./ground { Ground, has_only_shifted }

// In grains. That's all the room that the grid has above the lawn.
const highest_heap = 10

// Each grain along a curved line moves up one place, from under the slab's edge to an outlet, which
// heaves by one grain. That's usually the lawn beside it. The line skirts any rock in its way.
pub fn squeeze_out(edit ground: Ground, side: Side, edit rng: Rng) {
  claim has_only_shifted(old ground, ground)

  // The harm would be a tower that stops creeping because of what has heaved or sunk before.
  claim if has_soft_bed(old ground) { has_given_way(old ground, ground, side) }

  inlet = column_inside_edge(side, rng.below(12))
  outlet = choose_outlet(ground, side, edit rng)
  source = grid.spot_at(inlet, ground.top(inlet)) else return
  target = grid.spot_at(outlet, ground.top(outlet) - 1) else return
  if not ground.at(source).is_soil() { return }

  slide(edit ground, target, slip_line(ground, outlet, inlet, 5 + rng.below(9)))
  prove every column: Column {
    if has_soft_bed(old ground) and footing.is_beneath(column) and column != outlet {
      ground.top(column) == (old ground).top(column) + Int(column == inlet)
    }
  } by {
    top_follows(old ground, ground, source, target, column)
  }
}

// A heap that's as high as it can be holds the soil under it down. That soil then goes under the
// middle of the slab, which turns it about as far. So the heap never spreads to the rig, the slab
// never sinks to the rock, and the creep never runs out of room.
fn choose_outlet(ground: Ground, side: Side, edit rng: Rng) -> Column {
  on_lawn = column_beyond_edge(side, 2 + rng.below(14))
  heap_height = grid.lawn_row - ground.top(on_lawn)
  if heap_height < highest_heap { on_lawn } else { column_past_middle(side) }
}

// The slab's last column on one side.
fn edge_column(side: Side) -> Column {
  if side == :left { footing.first_column } else { footing.end_column - 1 }
}

fn column_inside_edge(side: Side, distance: Int) -> Column {
  edge_column(side) - grid.sign_of(side) * distance
}

fn column_beyond_edge(side: Side, distance: Int) -> Column {
  edge_column(side) + grid.sign_of(side) * distance
}

// Of the two columns at the slab's middle, this is the further from that side.
fn column_past_middle(side: Side) -> Column {
  if side == :left { grid.middle } else { grid.middle - 1 }
}

// An unbroken line of cells from the top of one column to the top of another, which sags `dip` rows
// below the lowest ground between them. It leaves out any that are off the grid.
fn slip_line(ground: Ground, from: Column, to: Column, dip: Int) -> List<Spot> {
  proved require 0 <= dip <= 13
  claim if grid.spot_at(to, ground.top(to)) is some(end) { result.last() == end }

  var lowest = 0
  for column in min(from, to)..=max(from, to) {
    invariant 0 <= lowest <= grid.rows

    lowest = max(lowest, ground.top(column))
  }

  span = (to - from).abs()
  var line = List<Spot>(), row = ground.top(from)
  for k in 0..=span {
    invariant if k > span and grid.spot_at(to, ground.top(to)) is some(end) { line.last() == end }

    column: Column = if from < to { from + k } else { from - k }
    sag = F64(dip) * (pi * (F64(k) + 0.5) / F64(span)).sin()
    last_row = if k == span { ground.top(column) } else { lowest + sag.to_int_clamped(-dip, dip) }
    if grid.spot_at(column, row) is some(spot) { line.push(spot) }
    while row != last_row {
      decreases (last_row - row).abs()
      invariant -100 <= row <= 100
      invariant if grid.spot_at(column, row) is some(spot) { line.last() == spot }

      row += (last_row - row).clamp(-1, 1)
      if grid.spot_at(column, row) is some(spot) { line.push(spot) }
    }
  }

  line
}

// The soil along a line moves one place toward `target`, which leaves the line's last cell empty.
fn slide(edit ground: Ground, target: Spot, line: [Spot]) {
  proved require ground.at(target) == :air
  proved require line.size > 0 and ground.at(line[line.size - 1]).is_soil()
  claim has_only_shifted(old ground, ground)
  claim has_moved_soil(old ground, ground, line[line.size - 1], target)

  var gap = target
  for k, spot in line {
    invariant has_moved_soil(old ground, ground, gap, target)
    invariant gap == target or (old ground).at(gap).is_soil()
    invariant k < line.size or gap == line[line.size - 1]

    if not ground.at(spot).is_soil() { continue }
    ground.exchange(gap, spot)
    gap = spot
  }
}
