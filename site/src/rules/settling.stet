// How the ground moves by itself: cavities close, banks slump, and the slab presses its bed flat.
import random { Rng }
import ./calendar { ticks_per_day }
import ./footing { Footing }
import ./grid { Column, Spot }
import ./ground { Cavity, Ground, Soil, has_same_books }

// How many ticks a cavity stays open. Each one is a little different.
pub fn lifetime(cavity: Cavity) -> Int {
  claim cavity.left_by.soil != :sand or 0 < result <= 2 * ticks_per_day
  claim cavity.left_by.soil != :clay or 7 * ticks_per_day <= result <= 20 * ticks_per_day

  luck = (cavity.left_by.id.floor_mod(101) * 37) % 101
  match cavity.left_by.soil {
    :sand => 8 + luck / 4
    :clay => 7 * ticks_per_day + luck * 13 * ticks_per_day / 100
  }
}

pub fn settle(edit ground: Ground, now: Int, edit rng: Rng) {
  claim has_same_books(ground, old ground)

  close_cavities(edit ground, now, edit rng)
  press_bed(edit ground)
  slump_banks(edit ground)
}

fn close_cavities(edit ground: Ground, now: Int, edit rng: Rng) {
  claim has_same_books(ground, old ground)

  for index in 0..grid.cell_count {
    if ground.cells[index] is :cavity(cavity) and now - cavity.opened_at >= lifetime(cavity) {
      close(edit ground, grid.spot_of(index), edit rng)
    }
  }
}

// A grain drops into the cavity, another drops into that grain's place, and so on up to the
// surface, which sinks by one grain.
fn close(edit ground: Ground, cavity: Spot, edit rng: Rng) {
  claim has_same_books(ground, old ground)

  var gap = cavity
  while next_to_fall(ground, gap, edit rng) is some(above) {
    ground.exchange(gap, above)
    gap = above
  }

  ground.vent(gap)
}

// Loose sand runs in from the sides, so it sinks in a wide funnel. Clay mostly sags straight down.
table sideways_chance(soil: Soil) -> F64 {
  :sand => 0.6
  :clay => 0.25
}

// This is none when the gap has reached the surface.
fn next_to_fall(ground: Ground, gap: Spot, edit rng: Rng) -> Spot? {
  above = try grid.spot_at(gap.column, gap.row - 1)
  if not ground.at(above).is_soil() { return none }
  :grain(roof) = ground.at(above) else return above
  if not rng.chance(sideways_chance(roof.soil)) { return above }

  beside = grid.spot_at(gap.column + rng.below(2) * 2 - 1, above.row) else return above
  if ground.at(beside).is_grain() { beside } else { above }
}

// Where the columns to the left of a line stand too high for the slab, taken together, a grain is
// pushed across that line to the right, and the other way if they're too low. That fills the hollow
// that a bite leaves, and hardly changes the lean.
fn press_bed(edit ground: Ground) {
  claim has_same_books(ground, old ground)

  slab = Footing.on(ground)
  var surplus = 0.0
  for column in footing.first_column..footing.end_column - 1 {
    surplus += slab.underside(column) - F64(ground.top(column))
    if surplus > most_surplus {
      shift_top(edit ground, column, column + 1)
      surplus -= 1.0
    } else if surplus < -most_surplus {
      shift_top(edit ground, column + 1, column)
      surplus += 1.0
    }
  }
}

// With much less slack than this, a grain could be pushed back and forth forever.
const most_surplus = 0.9

// Beside the tower, a grain rolls off any step that's more than one grain high.
fn slump_banks(edit ground: Ground) {
  claim has_same_books(ground, old ground)

  for left in 0..grid.columns - 1 {
    if footing.is_beneath(left) or footing.is_beneath(left + 1) { continue }
    drop = ground.top(left + 1) - ground.top(left)
    if drop > 1 { shift_top(edit ground, left, left + 1) }
    if drop < -1 { shift_top(edit ground, left + 1, left) }
  }
}

// Moves the top of one column onto another.
fn shift_top(edit ground: Ground, from: Column, to: Column) {
  claim has_same_books(ground, old ground)

  source = grid.spot_at(from, ground.top(from)) else return
  target = grid.spot_at(to, ground.top(to) - 1) else return
  if ground.at(source).is_soil() { ground.exchange(source, target) }
}
