// One attempt at one tower: all of the rules, put together and moved on a tick at a time.
import random { Rng }
import ./calendar { ticks_per_day }
import ./drill { Drill }
import ./footing { Footing }
import ./grid { Side, Spot }
import ./ground { Cavity, Ground, Soil, has_only_taken_from, has_same_books, has_taken_all_at }
import ./plots { Plot }
import ./settling
import ./tower { Tower }
import ./watch { Entry, Watch }

pub type Verdict = leaning | safe | fallen

pub type Works {
  pub readonly plot: Plot,
  pub readonly ground: Ground,
  pub readonly tower: Tower,
  pub readonly drill: Drill,
  pub readonly watch: Watch,
  rng: Rng,
}
  // The grains that the ground accounts for are the ones that this plot begins with.
  claim @ground.first_cells == @plot.ground().cells
  // The watch judges the tower as it really stands.
  claim @watch.latest().lean == @tower.lean
  // No game goes on past a lean of 8°, to either side.
  claim every k in 0..@watch.entries.size - 1 { -8_000_000 < @watch.entries[k].lean < 8_000_000 }
  // No cavity is ever more than 2 days old in sand, or 20 in clay, and its bite is on the record.
  claim every cavity: Cavity {
    @ground.count_of(cavity) == 0 or is_recent(cavity, @watch.entries)
  }
  // The harm would be a yellow dot for a bite whose clay has still to settle.
  claim every cavity: Cavity {
    if @ground.count_of(cavity) > 0 and cavity.left_by.soil == :clay {
      @watch.entries.get(cavity.opened_at + 1)?.bite == :clay
    }
  }

  // These hold for any method that's added, too.
  claim every method { @plot == old @plot }
  claim every method except [step] {
    identical(@ground, old @ground) and identical(@watch, old @watch)
  }
  claim every method except [obey] {
    @drill.errands().size <= old @drill.errands().size and @tower.weights == old @tower.weights
  }

// The bite at one tick shows in the next entry. A day is 20 ticks.
spec fn is_recent(cavity: Cavity, entries: [Entry]) -> Bool {
  age = entries.size - 1 - cavity.opened_at
  1 <= age <= (if cavity.left_by.soil == :sand { 40 } else { 400 })
    and entries[cavity.opened_at + 1].bite is not none
}

pub fn Works.new(plot: Plot, seed: Int = 1) -> Works {
  claim never panics
  claim terminates
  claim result.plot == plot and result.ground.cells == plot.ground().cells
  claim result.ground.spoil.is_empty() and result.drill.errands().is_empty()
  claim result.watch.entries == [Entry { lean: result.tower.lean }] and result.tower.weights == 0

  ground = plot.ground()
  tower = Tower(ground, plot.softness)
  Works {
    plot,
    drill: Drill(first_aim(plot)),
    watch: Watch(Entry { lean: tower.lean }),
    ground,
    tower,
    rng: random.new(seed),
  }
}

// The drill begins at a good place for a first bite, under the high side.
pub fn first_aim(plot: Plot) -> Spot {
  under_edge(if plot.lean > 0 { :left } else { :right })
}

// A place a little way in from the slab's edge, and not far below it.
pub fn under_edge(side: Side) -> Spot {
  Spot { column: if side == :left { grid.middle - 24 } else { grid.middle + 23 }, row: 23 }
}

// The number of ticks that have passed.
pub fn Works.now(self) -> Int { @watch.entries.size - 1 }

pub fn Works.day(self) -> Int { @now() / ticks_per_day + 1 }

pub fn Works.verdict(self) -> Verdict {
  claim never panics
  claim (result == :safe)
    == (@watch.is_safe() and @tower.weights == 0 and @drill.errands().is_empty())
  claim result != :safe or -500_000 <= @tower.lean <= 500_000
  claim (result == :fallen) == (@tower.lean <= -8_000_000 or @tower.lean >= 8_000_000)

  // The harm would be to call a tower safe while the ground under it has still to settle.
  claim result != :safe or (every cell in @ground.cells { cell is not :cavity(_) })

  prove every cell in @ground.cells {
    if cell is :cavity(cavity) { @ground.count_of(cavity) > 0 and @watch.calm_ticks < 400 }
  }

  if @tower.has_fallen() { return :fallen }
  if @watch.is_safe() and @tower.weights == 0 and not @drill.has_errands() {
    :safe
  } else {
    :leaning
  }
}

// Where the drill would bite if it were sent to `wanted`.
pub fn Works.aim_for(self, wanted: Spot) -> Spot? {
  spec slab = Footing.tilted(@tower.depth, @tower.lean)
  claim result
    == if @tower.has_fallen() or @ground.spoil.size == 480 {
      none
    } else {
      drill.reachable(@ground, slab, wanted)
    }

  if @tower.has_fallen() or not @ground.has_room_for_spoil() { return none }
  drill.reachable(@ground, Footing.tilted(@tower.depth, @tower.lean), wanted)
}

// Where an arrow key takes a player who is pointing at `wanted`. It counts from the place that they
// see marked, which is where the drill would bite, if it can.
pub fn Works.nudged(self, wanted: Spot, across: Int, down: Int) -> Spot {
  // Whatever has become of the ground, the keys can cross every column of the drill's range.
  claim if 62 <= wanted.column < 146 and -2 <= across <= 2 and down == 0 {
    result.column == wanted.column + across
  }

  from = @aim_for(wanted) else wanted
  grid.spot_at(from.column + across, from.row + down) else wanted
}

// What a player can do. None of these touches the ground or the record.
pub type Command = bite(Spot) | add_weight | lift_weight | stop_drill

pub fn Works.obey(edit self, command: Command) {
  claim never panics
  claim terminates
  claim not old @tower.has_fallen() or identical(self, old self)

  claim old @tower.has_fallen()
    or @tower.weights == match command {
      :bite(_) | :stop_drill => old @tower.weights
      :add_weight => tower.with_one_more(old @tower.weights, @tower.lean)
      :lift_weight => tower.with_one_less(old @tower.weights)
    }

  // No order wipes out the strain that has built up, or firms the ground.
  claim tower.differs_only_in_weights(@tower, old @tower)

  // Only an order to bite sends the drill anywhere, and that's to the place that was aimed at.
  claim if command is :bite(wanted)
      and (old self).aim_for(wanted) is some(aim)
      and old @drill.orders.size < 4 {
    @drill.errands() == old @drill.errands() + [aim]
      and @drill.longest_wait() <= old @drill.longest_wait()
  } else if command == :stop_drill and not old @tower.has_fallen() {
    @drill.errands().is_empty()
  } else {
    identical(@drill, old @drill)
  }

  // The harm would be for a stop to move a grain, or to change the record, the tower or its luck.
  claim command != :stop_drill or identical(self, Works { ..old self, drill: @drill })

  // Calling off a stray bite costs no calm days, so it gives back the verdict that it withdrew.
  claim if command == :stop_drill and old @watch.is_safe() and old @tower.weights == 0 {
    @verdict() == :safe
  }

  if @tower.has_fallen() { return }
  match command {
    :bite(wanted) => if @aim_for(wanted) is some(aim) { @drill.order(aim) }
    :add_weight => @tower.add_weight()
    :lift_weight => @tower.lift_weight()
    :stop_drill => @drill.stop()
  }
}

// Everything stops once the tower has fallen.
pub fn Works.step(edit self) {
  claim never panics
  claim terminates

  // Grains only ever leave the ground from the drill's tip.
  claim if @drill.tip() is some(tip) {
    has_only_taken_from(tip, old @ground, @ground)
  } else {
    has_same_books(@ground, old @ground)
  }

  // It bites only to do its oldest errand, which is then over, and it gets there in the end.
  claim if @drill.errands() == old @drill.errands() {
    has_same_books(@ground, old @ground)
  } else {
    @drill.tip() is some(tip)
      and old @drill.errands() == [tip] + @drill.errands()
      and has_taken_all_at(tip, old @ground, @ground)
  }

  claim if not old @tower.has_fallen() and @drill.errands() == old @drill.errands() {
    @drill.errands().is_empty() or @drill.longest_wait() < old @drill.longest_wait()
  }

  // A stopped drill has no errand. Until it's sent again, it gains none and takes nothing.
  claim if old @drill.errands().is_empty() {
    @ground.spoil == old @ground.spoil and @drill.errands().is_empty()
  }

  // Left alone, a safe tower loses no more of its ground, at this tick or a later one.
  claim if old @verdict() == :safe {
    @ground.spoil == old @ground.spoil and @drill.errands().is_empty()
  }

  // Each grain that's taken leaves a cavity, and one in clay stays open for at least 7 days.
  claim every k in old @ground.spoil.size..@ground.spoil.size {
    @ground.count_of(Cavity { left_by: @ground.spoil[k], opened_at: old @now() }) > 0
  }

  claim every cavity: Cavity {
    if cavity.left_by.soil == :clay and old @now() - cavity.opened_at < 140 {
      @ground.count_of(cavity) >= (old @ground).count_of(cavity)
    }
  }

  // The record gains one entry at each tick, and none is ever changed or dropped.
  claim old @tower.has_fallen() or @watch.entries == old @watch.entries + [@watch.latest()]
  claim old @tower.has_fallen() or @watch.latest().weights == @tower.weights
  claim old @tower.has_fallen()
    or (@watch.latest().bite is none) == (@ground.spoil.size == old @ground.spoil.size)
  claim old @tower.has_fallen()
    or (@watch.latest().bite == :clay)
      == (any k in old @ground.spoil.size..@ground.spoil.size { @ground.spoil[k].soil == :clay })
  claim not old @tower.has_fallen() or identical(self, old self)

  if @tower.has_fallen() { return }
  now = @now()
  bite = if @drill.step() is some(tip) { bite_at(edit @ground, tip, now) } else { none }
  settling.settle(edit @ground, now, edit @rng)
  @tower.step(edit @ground, edit @rng)
  @watch.record(Entry { lean: @tower.lean, weights: @tower.weights, bite })
}

// Gives the slowest soil that was taken, since that's what the player has to wait for.
fn bite_at(edit ground: Ground, tip: Spot, now: Size) -> Soil? {
  before = ground.spoil.size
  ground.bite(tip, now)
  taken = ground.spoil[before..]
  if taken.is_empty() { return none }
  if taken.any(grain => grain.soil == :clay) { :clay } else { :sand }
}
