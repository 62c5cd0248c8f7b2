// The terms of the claims about the creep, and a lemma for them. None of this is ever run.
import ./footing
import ./grid { Column, Side, Spot }
import ./ground { Ground }

// The slab's columns, from left to right. Each end is one past the last column. The figures are
// written out, so that a slip in the code's own constants can't change the claims too.
const slab_start = 72
const left_edge_end = 84
const middle_start = 103
const middle_end = 105
const right_edge_start = 124
const slab_end = 136

// A column whose top is above this row has at least two cells left.
const bottom_row = 55

// Every column under the slab has soil to give, and room to take more.
pub spec fn has_soft_bed(ground: Ground) -> Bool {
  every column: Column {
    if slab_start <= column < slab_end {
      0 < ground.top(column) < bottom_row
        and ground.at(Spot { column, row: ground.top(column) }).is_soil()
        and ground.at(Spot { column, row: ground.top(column) + 1 }).is_soil()
    }
  }
}

// One of the slab's last 12 columns on this side has sunk by a grain. The rest of its bed is as
// high as it was, but perhaps at the very middle, which has next to no say in the lean.
pub spec fn has_given_way(before: Ground, after: Ground, side: Side) -> Bool {
  any sunk: Column {
    (if side == :left {
      slab_start <= sunk < left_edge_end
    } else {
      right_edge_start <= sunk < slab_end
    })
      and (every column: Column {
        if slab_start <= column < middle_start or middle_end <= column < slab_end {
          after.top(column) == before.top(column) + Int(column == sunk)
        }
      })
  }
}

// The ground has the shape that it had, but that `from` is empty and `to` is filled.
pub spec fn has_moved_soil(before: Ground, after: Ground, from: Spot, to: Spot) -> Bool {
  every spot: Spot {
    if spot == from {
      after.at(spot) == :air
    } else if spot == to or before.at(spot).is_soil() {
      after.at(spot).is_soil()
    } else {
      after.at(spot) == before.at(spot)
    }
  }
}

// When a column under the slab loses its top cell, it sinks by one grain, and the others don't.
pub proof fn top_follows(before: Ground, after: Ground, from: Spot, to: Spot, column: Column) {
  require has_moved_soil(before, after, from, to) and from.row == before.top(from.column)
  claim if has_soft_bed(before) and footing.is_beneath(column) and column != to.column {
    after.top(column) == before.top(column) + Int(column == from.column)
  }

  if not has_soft_bed(before) or not footing.is_beneath(column) or column == to.column { return }
  prove 0 < before.top(column) < bottom_row
  prove before.at(Spot { column, row: before.top(column) }).is_soil()
  prove before.at(Spot { column, row: before.top(column) + 1 }).is_soil()
  expected = Spot { column, row: before.top(column) + Int(column == from.column) }
  prove before.at(expected).is_soil() and expected != from
  prove after.at(expected).is_soil()
  prove after.top(column) <= expected.row
  found = Spot { column, row: after.top(column) }
  prove after.at(found) != :air
  prove before.at(found) != :air and found != from
}
