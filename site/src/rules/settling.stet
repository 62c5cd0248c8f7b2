// How the ground moves by itself: cavities close, banks slump, and the slab presses its bed flat.
import random { Rng }
import ./calendar { ticks_per_day }
import ./footing { Footing }
import ./grid { Column, Spot }
import ./ground { Cavity, Cell, Ground, Soil, has_only_shifted, has_same_books }

// How many ticks a cavity stays open. Each one is a little different.
pub fn lifetime(cavity: Cavity) -> Int {
  claim cavity.left_by.soil != :sand or 0 < result <= 2 * ticks_per_day
  claim cavity.left_by.soil != :clay or 7 * ticks_per_day <= result <= 20 * ticks_per_day

  luck = (cavity.left_by.id.floor_mod(101) * 37) % 101
  match cavity.left_by.soil {
    :sand => 8 + luck / 4
    :clay => 7 * ticks_per_day + luck * 13 * ticks_per_day / 100
  }
}

spec fn is_due(cavity: Cavity, now: Int) -> Bool { now - cavity.opened_at >= lifetime(cavity) }

// Every cavity that was due has gone, and every other is still open.
pub spec fn has_closed_those_due(before: Ground, after: Ground, now: Int) -> Bool {
  every cavity: Cavity {
    after.count_of(cavity) == if is_due(cavity, now) { 0 } else { before.count_of(cavity) }
  }
}

pub fn settle(edit ground: Ground, now: Size, edit rng: Rng) {
  claim has_same_books(ground, old ground)
  claim has_closed_those_due(old ground, ground, now)

  close_cavities(edit ground, now, edit rng)
  press_bed(edit ground)
  slump_banks(edit ground)
}

fn close_cavities(edit ground: Ground, now: Size, edit rng: Rng) {
  claim has_same_books(ground, old ground)
  claim has_closed_those_due(old ground, ground, now)

  for index in 0..grid.cell_count {
    invariant every k in 0..index { not holds_one_due(ground.cells[k], now) }
    invariant every other: Cavity {
      is_due(other, now) or ground.count_of(other) == (old ground).count_of(other)
    }

    if ground.cells[index] is :cavity(cavity) and now - cavity.opened_at >= lifetime(cavity) {
      close(edit ground, grid.spot_of(index), edit rng)
    }
  }
}

spec fn holds_one_due(cell: Cell, now: Int) -> Bool {
  cell is :cavity(cavity) and is_due(cavity, now)
}

// A grain drops into the cavity, another drops into that grain's place, and so on up to the
// surface, which sinks by one grain.
fn close(edit ground: Ground, cavity: Spot, edit rng: Rng) {
  proved require ground.at(cavity) is :cavity(_)
  claim has_same_books(ground, old ground)
  claim every other: Cavity {
    ground.count_of(other)
      == (old ground).count_of(other) - Int((old ground).at(cavity) == :cavity(other))
  }

  // Only cells from higher rows move down, so a sweep from the top misses nothing.
  claim every now: Int {
    if every k in 0..cavity.index() { not holds_one_due((old ground).cells[k], now) } {
      every k in 0..=cavity.index() { not holds_one_due(ground.cells[k], now) }
    }
  }

  var gap = cavity
  while next_to_fall(ground, gap, edit rng) is some(above) {
    invariant has_only_shifted(old ground, ground)
    invariant gap.index() <= cavity.index() and ground.at(gap) == (old ground).at(cavity)
    invariant every now: Int {
      if every k in 0..cavity.index() { not holds_one_due((old ground).cells[k], now) } {
        every k in 0..=cavity.index() {
          k == gap.index() or not holds_one_due(ground.cells[k], now)
        }
      }
    }

    ground.exchange(gap, above)
    gap = above
  }

  ground.vent(gap)
}

// Loose sand runs in from the sides, so it sinks in a wide funnel. Clay mostly sags straight down.
table sideways_chance(soil: Soil) -> F64 {
  :sand => 0.6
  :clay => 0.25
}

// This is none when the gap has reached the surface.
fn next_to_fall(ground: Ground, gap: Spot, edit rng: Rng) -> Spot? {
  above = try grid.spot_at(gap.column, gap.row - 1)
  if not ground.at(above).is_soil() { return none }
  :grain(roof) = ground.at(above) else return above
  if not rng.chance(sideways_chance(roof.soil)) { return above }

  beside = grid.spot_at(gap.column + rng.below(2) * 2 - 1, above.row) else return above
  if ground.at(beside).is_grain() { beside } else { above }
}

// The slab pushes grains from where its bed stands too high to where it's hollow. Each push to the
// right is matched by one to the left, so this never changes the lean.
fn press_bed(edit ground: Ground) {
  claim has_only_shifted(old ground, ground)

  for _ in 0..pushes_per_tick {
    surpluses = surpluses_under_slab(ground)
    (most, after_most) = surpluses.max_by(pair => pair.0) else return
    (least, after_least) = surpluses.min_by(pair => pair.0) else return

    // Unless they differ by more than one grain, a push would make the bed no flatter.
    if most - least < 1.1 { return }
    shift_top(edit ground, after_most, after_most + 1)
    shift_top(edit ground, after_least + 1, after_least)
  }
}

const pushes_per_tick = 4

// For each column but the slab's last, how many grains too many there are up to and including it.
fn surpluses_under_slab(ground: Ground) -> List<(F64, Column)> {
  slab = Footing.on(ground)
  var surpluses = List<(F64, Column)>(), surplus = 0.0
  for column in footing.first_column..footing.end_column - 1 {
    surplus += slab.underside(column) - F64(ground.top(column))
    surpluses.push((surplus, column))
  }

  surpluses
}

// Beside the tower, a grain rolls off any step that's more than one grain high.
fn slump_banks(edit ground: Ground) {
  claim has_only_shifted(old ground, ground)

  for left in 0..grid.columns - 1 {
    if footing.is_beneath(left) or footing.is_beneath(left + 1) { continue }
    drop = ground.top(left + 1) - ground.top(left)
    if drop > 1 { shift_top(edit ground, left, left + 1) }
    if drop < -1 { shift_top(edit ground, left + 1, left) }
  }
}

// Moves the top of one column onto another.
fn shift_top(edit ground: Ground, from: Column, to: Column) {
  claim has_only_shifted(old ground, ground)

  source = grid.spot_at(from, ground.top(from)) else return
  target = grid.spot_at(to, ground.top(to) - 1) else return
  if ground.at(source).is_soil() { ground.exchange(source, target) }
}
