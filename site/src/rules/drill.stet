// The drill. Its rig stands on the lawn on either side of the tower, and slides it in on a slant.
import ./footing { Footing }
import ./grid { Column, Spot }
import ./ground { Ground }

// The drill swings about a pivot that's this far from the tower's middle, and at this row.
pub const pivot_distance = 58.0
pub const pivot_row = 3.0

// It can reach this many columns from the tower's middle.
pub const reach = 42

const most_orders = 4

// For each bite it swings to its new aim, first driving round the tower if it has to. It can't
// swing while it's in the ground, so it slides out again afterward.
pub table Phase | ticks: Int {
  parked        | 1
  driving       | 44
  swinging      | 3
  sliding_in    | 7
  biting        | 11
  sliding_out   | 5
}

// `elapsed` counts the ticks of this phase, and `orders` is the places still to be bitten.
pub type Drill {
  pub readonly aim: Spot,
  pub readonly last_aim: Spot,
  pub readonly phase: Phase = :parked,
  pub readonly elapsed: Int = 0,
  pub readonly orders: List<Spot> = [],
}

pub fn Drill.new(aim: Spot) -> Drill { Drill { aim, last_aim: aim } }

// The tip is only at its aim once the drill has slid all the way in.
pub fn Drill.tip(self) -> Spot? {
  if @phase == :biting { @aim } else { none }
}

// An order is dropped if there are too many waiting.
pub fn Drill.order(edit self, spot: Spot) {
  if @orders.size < most_orders { @orders.push(spot) }
}

// Whether it could start on a new order without keeping it waiting.
pub fn Drill.is_ready(self) -> Bool {
  @orders.is_empty() and (@phase == :parked or (@phase == :biting and @elapsed > 8))
}

// Moves on by a tick. If the drill bites at this tick, that gives the place.
pub fn Drill.step(edit self) -> Spot? {
  claim result is none or result == @tip()

  @elapsed += 1
  if @elapsed < @phase.ticks { return none }
  @elapsed = 0
  @phase = match @phase {
    :parked => @start_next_order()
    :driving | :swinging => :sliding_in
    :sliding_in => :biting
    :biting => @stay_or_leave()
    :sliding_out => :parked
  }

  @tip()
}

fn Drill.start_next_order(edit self) -> Phase {
  if @orders.is_empty() { return :parked }
  @last_aim = @aim
  @aim = @orders.remove(0)
  if @aim.side() == @last_aim.side() { :swinging } else { :driving }
}

fn Drill.stay_or_leave(edit self) -> Phase {
  if @orders.first() != @aim { return :sliding_out }
  _ = @orders.remove(0)
  :biting
}

// The nearest place to `wanted` that the drill can get to, looking up and down its column. That's
// none if the tower has sunk so far that only rock is in reach.
pub fn reachable(ground: Ground, slab: Footing, wanted: Spot) -> Spot? {
  column: Column = Int(wanted.column).clamp(grid.middle - reach, grid.middle + reach - 1)
  var nearest: Spot? = none
  for row in max(shallowest_row(slab, column), ground.top(column) + 1)..grid.rows {
    spot = try grid.spot_at(column, row)
    if ground.at(spot).is_soil() and (nearest is none or row <= wanted.row) { nearest = spot }
  }

  nearest
}

// The drill is straight, so it has to pass under the corner of the slab.
fn shallowest_row(slab: Footing, column: Column) -> Int {
  edge: Column = if column < grid.middle { footing.first_column } else { footing.end_column - 1 }
  steepness = (slab.underside(edge) + 2.0 - pivot_row) / (pivot_distance - F64(footing.half_width))
  run = pivot_distance - footing.offset_of(column).abs()
  (pivot_row + steepness * run).ceil().to_int_clamped()
}
