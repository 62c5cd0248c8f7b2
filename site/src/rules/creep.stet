// A leaning tower presses hardest on its low edge, and squeezes the soil out from under it. That
// makes it lean further, which makes it press harder still.
import math { pi }
import random { Rng }
import ./footing
import ./grid { Column, Side, Spot }
import ./ground { Ground, has_only_shifted }

// Every column under the slab has soil to give, and room to take more.
pub spec fn has_soft_bed(ground: Ground) -> Bool {
  every column: Column {
    if 72 <= column < 136 {
      0 < ground.top(column) < 55
        and ground.at(Spot { column, row: ground.top(column) }).is_soil()
        and ground.at(Spot { column, row: ground.top(column) + 1 }).is_soil()
    }
  }
}

// One of the slab's last 12 columns on this side has sunk by a grain. The rest of its bed is as
// high as it was, but perhaps at the very middle, which has next to no say in the lean.
pub spec fn has_given_way(before: Ground, after: Ground, side: Side) -> Bool {
  any sunk: Column {
    (if side == :left { 72 <= sunk < 84 } else { 124 <= sunk < 136 })
      and (every column: Column {
        if 72 <= column < 103 or 105 <= column < 136 {
          after.top(column) == before.top(column) + Int(column == sunk)
        }
      })
  }
}

// Each grain along a curved line moves up one place, from under the slab's edge to an outlet, which
// heaves by one grain. That's usually the lawn beside it. The line skirts any rock in its way.
pub fn squeeze_out(edit ground: Ground, side: Side, edit rng: Rng) {
  claim has_only_shifted(old ground, ground)

  // The harm would be a tower that stops creeping because of what has heaved or sunk before.
  claim if has_soft_bed(old ground) { has_given_way(old ground, ground, side) }

  inlet = column_from_edge(side, -rng.below(12))
  outlet = choose_outlet(ground, side, edit rng)
  source = grid.spot_at(inlet, ground.top(inlet)) else return
  target = grid.spot_at(outlet, ground.top(outlet) - 1) else return
  if not ground.at(source).is_soil() { return }

  slide(edit ground, target, slip_line(ground, outlet, inlet, 5 + rng.below(9)))
  prove every column: Column {
    if has_soft_bed(old ground) and footing.is_beneath(column) and column != outlet {
      ground.top(column) == (old ground).top(column) + Int(column == inlet)
    }
  } by {
    top_follows(old ground, ground, source, target, column)
  }
}

// The soil along a line moves one place toward `target`, which leaves the line's last cell empty.
fn slide(edit ground: Ground, target: Spot, line: [Spot]) {
  proved require ground.at(target) == :air
  proved require line.size > 0 and ground.at(line[line.size - 1]).is_soil()
  claim has_only_shifted(old ground, ground)
  claim has_moved_soil(old ground, ground, line[line.size - 1], target)

  var gap = target
  for k, spot in line {
    invariant has_moved_soil(old ground, ground, gap, target)
    invariant gap == target or (old ground).at(gap).is_soil()
    invariant k < line.size or gap == line[line.size - 1]

    if not ground.at(spot).is_soil() { continue }
    ground.exchange(gap, spot)
    gap = spot
  }
}

// The ground has the shape that it had, but that `from` is empty and `to` is filled.
spec fn has_moved_soil(before: Ground, after: Ground, from: Spot, to: Spot) -> Bool {
  every spot: Spot {
    if spot == from {
      after.at(spot) == :air
    } else if spot == to or before.at(spot).is_soil() {
      after.at(spot).is_soil()
    } else {
      after.at(spot) == before.at(spot)
    }
  }
}

// When a column under the slab loses its top cell, it sinks by one grain, and the others don't.
proof fn top_follows(before: Ground, after: Ground, from: Spot, to: Spot, column: Column) {
  require has_moved_soil(before, after, from, to) and from.row == before.top(from.column)
  claim if has_soft_bed(before) and footing.is_beneath(column) and column != to.column {
    after.top(column) == before.top(column) + Int(column == from.column)
  }

  if not has_soft_bed(before) or not footing.is_beneath(column) or column == to.column { return }
  prove 0 < before.top(column) < 55
  prove before.at(Spot { column, row: before.top(column) }).is_soil()
  prove before.at(Spot { column, row: before.top(column) + 1 }).is_soil()
  expected = Spot { column, row: before.top(column) + Int(column == from.column) }
  prove before.at(expected).is_soil() and expected != from
  prove after.at(expected).is_soil()
  prove after.top(column) <= expected.row
  found = Spot { column, row: after.top(column) }
  prove after.at(found) != :air
  prove before.at(found) != :air and found != from
}

// A heap that's as high as it can be holds the soil under it down. That soil then goes under the
// middle of the slab, which turns it about as far. So the heap never spreads to the rig, the slab
// never sinks to the rock, and the creep never runs out of room.
fn choose_outlet(ground: Ground, side: Side, edit rng: Rng) -> Column {
  on_lawn = column_from_edge(side, 2 + rng.below(14))
  if ground.top(on_lawn) > 0 { on_lawn } else { column_from_edge(side, -footing.half_width) }
}

// Counts outward from the slab's last column on one side.
fn column_from_edge(side: Side, distance: Int) -> Column {
  match side {
    :left => footing.first_column - distance
    :right => footing.end_column - 1 + distance
  }
}

// An unbroken line of cells from the top of one column to the top of another, which sags `dip` rows
// below the lowest ground between them. It leaves out any that are off the grid.
fn slip_line(ground: Ground, from: Column, to: Column, dip: Int) -> List<Spot> {
  proved require 0 <= dip <= 13
  claim if grid.spot_at(to, ground.top(to)) is some(end) { result.last() == end }

  var lowest = 0
  for column in min(from, to)..=max(from, to) {
    invariant 0 <= lowest <= grid.rows

    lowest = max(lowest, ground.top(column))
  }

  span = (to - from).abs()
  var line = List<Spot>(), row = ground.top(from)
  for k in 0..=span {
    invariant if k > span and grid.spot_at(to, ground.top(to)) is some(end) { line.last() == end }

    column: Column = if from < to { from + k } else { from - k }
    sag = F64(dip) * (pi * (F64(k) + 0.5) / F64(span)).sin()
    last_row = if k == span { ground.top(column) } else { lowest + sag.to_int_clamped(-dip, dip) }
    if grid.spot_at(column, row) is some(spot) { line.push(spot) }
    while row != last_row {
      decreases (last_row - row).abs()
      invariant -100 <= row <= 100
      invariant if grid.spot_at(column, row) is some(spot) { line.last() == spot }

      row += (last_row - row).clamp(-1, 1)
      if grid.spot_at(column, row) is some(spot) { line.push(spot) }
    }
  }

  line
}
