// The drill. Its rig stands on the lawn on either side of the tower, and slides it in on a slant.
import ./footing { Footing }
import ./grid { Column, Spot }
import ./ground { Ground }

// The drill swings about a pivot that's this far from the tower's middle, and at this row.
pub const pivot_distance = 58.0
pub const pivot_row = 3.0

// It can reach this many columns from the tower's middle.
pub const reach = 42

const most_orders = 4

// It's ready for the next order in this many ticks at the end of a bite. So a hold's next order
// comes in time to keep the auger in the ground.
const ready_ticks = 2

// For each bite it swings to its new aim, first driving round the tower if it has to. It can't
// swing while it's in the ground, so it slides out again afterward. If the bite is called off, it
// makes the move that it had begun in reverse, at the same pace.
pub table Phase | ticks: Int {
  parked        | 1
  driving       | 44
  swinging      | 3
  sliding_in    | 7
  biting        | 11
  sliding_out   | 5
  driving_back  | 44
  swinging_back | 3
  sliding_back  | 7
}

// A drive or a swing from one aim to another. Either end may be a bite that was called off, which
// the drill never reached.
pub data Move { from: Spot, to: Spot }

fn Move.reversed(self) -> Move { Move { from: @to, to: @from } }

fn Move.changes_side(self) -> Bool { @from.side() != @to.side() }

// `move` is the one that it's making, or else the last that it made, and is for drawing it. For
// where it will bite or come to rest, use `aim()`.
//
// `last_reached` is where its auger last began to go in, or else its first aim. It goes back there
// once it has no errand.
//
// `elapsed` counts the ticks of this phase, and `orders` is the places still to be bitten.
// `is_called_off` lasts from a stop until the next tick, when the drill turns back.
pub type Drill {
  pub readonly move: Move,
  last_reached: Spot,
  pub readonly phase: Phase = :parked,
  pub readonly elapsed: Int = 0,
  pub readonly orders: List<Spot> = [],
  is_called_off: Bool = false,
}
  claim 0 <= @elapsed < @phase.ticks
  claim not @is_called_off or @phase is :driving | :swinging | :sliding_in
  claim if @phase is :driving | :driving_back { @move.to.side() != @move.from.side() }
  claim if @phase is :sliding_in | :biting | :sliding_out | :sliding_back {
    @move.to == @last_reached
  }

// The bites that it has been sent for and hasn't yet made, in order. It may be on its way to the
// first of them.
pub spec fn Drill.errands(self) -> [Spot] {
  if @phase is :driving | :swinging | :sliding_in and not @is_called_off {
    [@move.to] + @orders
  } else {
    @orders
  }
}

pub fn Drill.has_errands(self) -> Bool { not @orders.is_empty() or @is_on_its_way() }

fn Drill.is_on_its_way(self) -> Bool {
  @phase is :driving | :swinging | :sliding_in and not @is_called_off
}

// If it has an errand, it bites within this many ticks. Each figure is a phase's own ticks, plus
// the figure for the slowest phase that can follow it. They're written out, so that a slip in the
// table of phases can't change them too.
pub spec fn Drill.longest_wait(self) -> Int {
  claim 0 < result <= 68

  // Turning back takes a tick, and may leave all of sliding back (59) or driving back (55) to do.
  if @is_called_off { return 60 }
  stays_on_its_side = @orders.first() is some(next) and next.side() == @move.to.side()
  if @phase == :driving_back and not stays_on_its_side { return 56 }
  whole = match @phase {
    :sliding_in => 7
    :swinging => 10  // 3, and then it slides in.
    :driving => 51  // 44, and then it slides in.
    :parked => if stays_on_its_side { 11 } else { 52 }  // 1, and then it swings or drives.
    :driving_back => 55  // 44, and then it parks on the side of its next bite.
    :swinging_back => 55  // 3, and then it parks, perhaps on the wrong side.
    :sliding_out => 57  // 5, and then the same.
    :sliding_back => 59  // 7, and then the same.
    :biting => 68  // 11, and then it slides out.
  }

  whole - @elapsed
}

pub fn Drill.new(first_aim: Spot) -> Drill {
  Drill { move: Move { from: first_aim, to: first_aim }, last_reached: first_aim }
}

// Where it's aimed, or is heading. That's never a bite that was called off on the way.
pub fn Drill.aim(self) -> Spot {
  claim result == @last_reached or @errands().first() == result

  if @is_on_its_way() or @move.to == @last_reached { return @move.to }
  @orders.first() else @last_reached
}

// The tip is only at its aim once the drill has slid all the way in.
pub fn Drill.tip(self) -> Spot? {
  if @phase == :biting { @move.to } else { none }
}

// An order is dropped if there are too many waiting.
pub fn Drill.order(edit self, spot: Spot) {
  claim @errands() == if old @orders.size < 4 { old @errands() + [spot] } else { old @errands() }

  if @orders.size < most_orders { @orders.push(spot) }
}

// Calls off every bite that hasn't been made. The rig stays just where it is until the next tick.
pub fn Drill.stop(edit self) {
  claim @errands().is_empty()
  claim (@move, @phase, @elapsed) == old (@move, @phase, @elapsed)
  claim @aim() == old @last_reached

  @orders.clear()
  if @is_on_its_way() { @is_called_off = true }
}

// Whether it could start on a new order without keeping it waiting.
pub fn Drill.is_ready(self) -> Bool {
  is_ending_bite = @phase == :biting and @elapsed >= @phase.ticks - ready_ticks
  @orders.is_empty() and (@phase == :parked or is_ending_bite)
}

// Moves on by a tick. If the drill bites at this tick, that gives the place.
pub fn Drill.step(edit self) -> Spot? {
  claim result is none or result == @tip()
  claim old @errands() == if result is some(tip) { [tip] + @errands() } else { @errands() }
  claim result is not none or @errands().is_empty() or @longest_wait() < old @longest_wait()

  // The harm would be to stay parked at a bite that was called off on the way.
  claim @last_reached == old @last_reached
    or (@phase == :sliding_in and old @errands().first() == @last_reached)
  claim if old @phase == :parked and @phase == :parked { @move.to == @last_reached }

  if @is_called_off or @is_driving_the_wrong_way() {
    @turn_back()
    return none
  }

  @elapsed += 1
  if @elapsed < @phase.ticks { return none }
  @elapsed = 0
  @phase = match @phase {
    :parked => @start_next_move()
    :driving | :swinging => :sliding_in
    :sliding_in => :biting
    :biting => @stay_or_leave()
    :sliding_out | :driving_back | :swinging_back | :sliding_back => :parked
  }

  if @phase == :sliding_in { @last_reached = @move.to }
  @tip()
}

fn Drill.is_driving_the_wrong_way(self) -> Bool {
  @phase == :driving_back and (@orders.first() else @last_reached).side() != @move.to.side()
}

// The picture has already shown this tick's share of the move, so there's that to undo as well.
fn Drill.turn_back(edit self) {
  proved require @is_called_off or @phase == :driving_back

  if @phase != :sliding_in { @move = @move.reversed() }
  @is_called_off = false
  @elapsed = @phase.ticks - (@elapsed + 1)
  @phase = match @phase {
    :sliding_in => :sliding_back
    :swinging => :swinging_back
    else => :driving_back
  }
}

fn Drill.start_next_move(edit self) -> Phase {
  proved require @phase == :parked

  if not @orders.is_empty() {
    @move = Move { from: @move.to, to: @orders.remove(0) }
    return if @move.changes_side() { :driving } else { :swinging }
  }

  if @move.to == @last_reached { return :parked }
  @move = Move { from: @move.to, to: @last_reached }
  if @move.changes_side() { :driving_back } else { :swinging_back }
}

fn Drill.stay_or_leave(edit self) -> Phase {
  if @orders.first() != @move.to { return :sliding_out }
  _ = @orders.remove(0)
  :biting
}

// Whether the drill can get to soil there, from the lawn and under the slab.
pub spec fn is_in_reach(ground: Ground, slab: Footing, spot: Spot) -> Bool {
  62 <= spot.column < 146
    and spot.row >= shallowest_row(slab, spot.column)
    and spot.row > ground.top(spot.column)
    and ground.at(spot).is_soil()
}

// The best aim is the deepest that isn't below the wanted row, or failing that, the shallowest.
spec fn is_no_worse(choice: Spot?, other: Spot, wanted: Spot) -> Bool {
  aim = choice else return false
  if other.row <= wanted.row { other.row <= aim.row <= wanted.row } else { aim.row <= other.row }
}

// The nearest place to `wanted` that the drill can get to, looking up and down its column. That's
// none if the tower has sunk so far that only rock is in reach.
pub fn reachable(ground: Ground, slab: Footing, wanted: Spot) -> Spot? {
  claim not is_in_reach(ground, slab, wanted) or result == wanted
  claim if result is some(aim) {
    is_in_reach(ground, slab, aim) and aim.column == Int(wanted.column).clamp(62, 145)
  }

  claim every spot: Spot {
    if spot.column == Int(wanted.column).clamp(62, 145) and is_in_reach(ground, slab, spot) {
      is_no_worse(result, spot, wanted)
    }
  }

  column: Column = Int(wanted.column).clamp(grid.middle - reach, grid.middle + reach - 1)
  var nearest: Spot? = none
  for row in max(shallowest_row(slab, column), ground.top(column) + 1)..grid.rows {
    invariant if nearest is some(aim) {
      is_in_reach(ground, slab, aim) and aim.column == column and aim.row < row
    }

    invariant every passed: Spot {
      if passed.column == column and passed.row < row and is_in_reach(ground, slab, passed) {
        is_no_worse(nearest, passed, wanted)
      }
    }

    spot = try grid.spot_at(column, row)
    if ground.at(spot).is_soil() and (nearest is none or row <= wanted.row) { nearest = spot }
  }

  nearest
}

// The drill is straight, so it has to pass under the corner of the slab.
fn shallowest_row(slab: Footing, column: Column) -> Int {
  edge: Column = if column < grid.middle { footing.first_column } else { footing.end_column - 1 }
  steepness = (slab.underside(edge) + 2.0 - pivot_row) / (pivot_distance - F64(footing.half_width))
  run = pivot_distance - footing.offset_of(column).abs()
  (pivot_row + steepness * run).ceil().to_int_clamped()
}
