// A patient engineer, who can do the job while the player watches. She has only the player's
// commands, and her one skill is to allow for the cavities that haven't closed yet.
import ./calendar { ticks_per_day }
import ./footing { Footing, degree }
import ./grid { Side, Spot }
import ./ground { Ground }
import ./tower { most_weights }
import ./works { Command, Works }

// She stops drilling when she expects the tower to come to rest this near to upright.
const near_enough = degree / 4

// She makes one decision every half day.
pub fn next_command(works: Works) -> Command? {
  claim never panics
  claim terminates

  // Weights on the low side, or on a tower that's upright, come off before she does anything else.
  spec lean = works.tower.lean
  spec weights = works.tower.weights
  claim if weights * lean > 0 or (weights != 0 and lean.abs() <= 500_000) {
    result == if works.now() % 10 == 0 { some(Command.lift_weight) } else { none }
  }

  if works.now() % (ticks_per_day / 2) != 0 { return none }
  if weights_command(works) is some(command) { return command }
  expected = lean_at_rest(works.ground)
  if expected.abs() <= near_enough or not works.drill.is_ready() { return none }
  :bite(try best_bite(works, if expected > 0 { :left } else { :right }))
}

// She keeps two weights on the high side for each degree of lean past the first. The slack between
// adding and lifting keeps her from dithering, since each weight bends the tower a little.
fn weights_command(works: Works) -> Command? {
  if works.tower.has_weights_on_low_side() { return :lift_weight }
  wanted = ((works.tower.lean.abs() - degree) * 2 / degree).clamp(0, most_weights + 1)
  if works.tower.weights.abs() > wanted { return :lift_weight }
  if works.tower.weights.abs() < wanted - 1 and works.tower.can_add_weight() { return :add_weight }
  none
}

// The lean once every cavity has closed, if each one lowers the column that it's in.
fn lean_at_rest(ground: Ground) -> Int {
  var lean = Footing.on(ground).lean()
  for index, cell in ground.cells {
    invariant -(350 + index) * degree <= lean <= (350 + index) * degree

    if cell is :cavity(_) {
      lean += footing.turn_for_one_grain(grid.spot_of(index).column)
    }
  }

  lean
}

fn best_bite(works: Works, side: Side) -> Spot? {
  var choices = List<Spot>()
  for distance in 16..=28 by 4 {
    for row in 20..48 by 3 {
      wanted = try grid.spot_at(grid.middle + distance * grid.sign_of(side), row)
      if works.aim_for(wanted) is some(aim) { choices.push(aim) }
    }
  }

  choices.max_by(aim => worth(works.ground, aim))
}

// Sand is worth more than clay, because it answers at once. Other things being equal, she likes a
// shallow bite that's well out toward the edge.
fn worth(ground: Ground, tip: Spot) -> Int {
  var total = (tip.column - grid.middle).abs() - tip.row
  for (across, down) in [(0, 0), (1, 0), (-1, 0), (0, 1), (0, -1)] {
    spot = grid.spot_at(tip.column + across, tip.row + down) else continue
    if ground.at(spot) is :grain(grain) {
      total += if grain.soil == :sand { 50 } else { 40 }
    }
  }

  total
}
