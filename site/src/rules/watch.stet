// The record of the lean, and the rule for declaring the tower safe.
import ./calendar { ticks_per_day }
import ./footing { Lean, degree }
import ./ground { Soil }

pub const lean_limit = degree / 2
pub const movement_limit = degree / 100
pub const watch_days = 21
pub const watch_ticks = watch_days * ticks_per_day

// One tick of the record. `bite` is clay if the drill took any then, and sand if it took only sand.
pub data Entry { lean: Lean, weights: Int = 0, bite: Soil? = none }

// How far the lean changed in the day up to entry k, or since the start if that's less.
pub fn movement_at(entries: [Entry], k: Int) -> Int {
  require 0 <= k < entries.size

  entries[k].lean - entries[max(k - ticks_per_day, 0)].lean
}

// A tower that's held by weights, or is still being drilled, hasn't shown what it does by itself.
fn is_calm_at(entries: [Entry], k: Int) -> Bool {
  require 0 <= k < entries.size

  entries[k].lean.abs() <= lean_limit
    and movement_at(entries, k).abs() <= movement_limit
    and entries[k].weights == 0
    and entries[k].bite is none
}

// `calm_ticks` counts the unbroken run of calm entries at the end of the record.
pub type Watch { pub readonly entries: List<Entry>, pub readonly calm_ticks: Size }
  where entries.size > 0 and calm_ticks <= entries.size
  claim every k in @entries.size - @calm_ticks..@entries.size { is_calm_at(@entries, k) }
  claim @calm_ticks == @entries.size or not is_calm_at(@entries, @entries.size - @calm_ticks - 1)

pub fn Watch.new(first: Entry) -> Watch {
  claim result.entries == [first]

  entries: List<Entry> = [first]
  Watch { calm_ticks: if is_calm_at(entries, 0) { 1 } else { 0 }, entries }
}

pub fn Watch.record(edit self, entry: Entry) {
  claim @entries == old @entries + [entry]

  @entries.push(entry)
  @calm_ticks = if is_calm_at(@entries, @entries.size - 1) { @calm_ticks + 1 } else { 0 }
}

pub fn Watch.latest(self) -> Entry { @entries[@entries.size - 1] }

pub fn Watch.movement(self) -> Int {
  spec last = @entries.size - 1
  claim result == @entries[last].lean - @entries[max(last - 20, 0)].lean

  movement_at(@entries, @entries.size - 1)
}

// The terms are written out again here, with their figures, so that a slip in a constant or a
// helper above can't change them too.
spec fn meets_the_terms(entries: [Entry], k: Int) -> Bool {
  require 0 <= k < entries.size

  (today, yesterday) = (entries[k], entries[max(k - 20, 0)])
  -500_000 <= today.lean <= 500_000
    and -10_000 <= today.lean - yesterday.lean <= 10_000
    and today.weights == 0
    and today.bite is none
}

pub fn Watch.is_safe(self) -> Bool {
  spec end = @entries.size

  claim result == (end >= 420 and (every k in end - 420..end { meets_the_terms(@entries, k) }))

  // The harm would be to call a tower safe that has lately leaned or moved.
  claim if result {
    end >= 420
      and (every k in end - 420..end { -500_000 <= @entries[k].lean <= 500_000 })
      and (every k in max(end - 420, 20)..end {
        -10_000 <= @entries[k].lean - @entries[k - 20].lean <= 10_000
      })
  }

  @calm_ticks >= watch_ticks
}
