// The figures and the advice that the page shows.
import ../rules/calendar { ticks_per_day }
import ../rules/engineer
import ../rules/footing { degree }
import ../rules/ground { Cell, Ground }
import ../rules/plots { Plot }
import ../rules/survey { Ending, Survey }
import ../rules/watch { lean_limit }
import ../rules/works { Command, Works }

// An angle is rounded away from zero, so one that's over a limit never reads as if it were on it.
pub fn degrees(angle: Int, places: Int) -> Text {
  scale = 10.pow(places)
  steps = (angle.abs() * scale).ceil_div(degree)
  "{steps / scale}.{(steps % scale).zero_pad(places)}°"
}

pub table way(angle: Int) -> Str {
  ..0  => "left"
  0    => ""
  else => "right"
}

// This reads as the logbook's gauge does.
pub fn lean_of(angle: Int) -> Text {
  if angle == 0 { degrees(angle, 2) } else { "{degrees(angle, 2)} {way(angle)}" }
}

// The grains are counted afresh, so the sum would show any that had gone missing.
pub fn tally(ground: Ground) -> Text {
  (buried, spoil) = (ground.cells.count(Cell.is_grain), ground.spoil.size)
  "{buried.with_commas()} in the ground + {spoil} in buckets = {(buried + spoil).with_commas()}"
}

pub fn days_watched(works: Works) -> Int {
  // Only whole days count, so the bar is full just when the watch is over.
  claim 0 <= result <= 21 and result * 20 <= works.watch.calm_ticks
  claim result == 21 or works.watch.calm_ticks < result * 20 + 20

  min(works.watch.calm_ticks / ticks_per_day, watch.watch_days)
}

pub fn findings(latest: Survey) -> Text {
  match latest {
    :absent => ""
    :standing(forecast) => "Left alone, {fate(forecast.ending)}."
    :lapsed => "The survey is out of date."
  }
}

fn fate(ending: Ending) -> Text {
  held = if ending.weights == 0 { "" } else { ", with the weights on" }
  match ending.verdict {
    :fallen => "it falls to the {way(ending.lean)} on day {ending.day}"
    :safe => "it's declared safe on day {ending.day}"
    :leaning => "it leans {lean_of(ending.lean)} on day {ending.day}{held}"
  }
}

pub fn advice(works: Works, surveys: Int = 0) -> Text {
  spec lean = works.tower.lean
  spec weights = works.tower.weights
  spec is_leaning = 500_000 < lean.abs() < 8_000_000
  spec is_dragged_over = (lean > 0 and weights > 0) or (lean < 0 and weights < 0)

  // The harm would be to keep quiet about a danger that the player can do something about.
  claim if is_leaning and is_dragged_over {
    result == "The weights are on the low side now. Lift them off!"
  }

  claim if is_leaning and lean.abs() > 7_000_000 and not is_dragged_over and weights.abs() < 6 {
    result == "It will fall at 8°. Add weights to buy time!"
  }

  // If neither warning is due, a player with full buckets is told what's left to do.
  claim if is_leaning
      and works.ground.spoil.size == 480
      and not is_dragged_over
      and (lean.abs() <= 7_000_000 or weights.abs() == 6) {
    result
      == if any cell in works.ground.cells { cell is :cavity(_) } {
        "The buckets are full, so the drill can take no more."
      } else if lean.abs() <= 1_000_000 {
        "The buckets are full. Weights can still draw it slowly upright."
      } else {
        "The buckets are full, and it still leans. Start again, with fewer bites."
      }
  }

  high_side = works.tower.high_side().name
  match choose_advice(works) {
    :fallen => "The tower has fallen. It stood for {works.day().with_noun("day", "days")}."
    :safe => "Declared safe! It took {cost(works.ground.spoil.size, surveys)}."
    :lift_from_upright => "It's upright. Lift the weights off, so that it stands by itself."
    :wait_and_see => "It's upright for now. Wait, and see whether the ground has finished."
    :hands_off => "Hands off. It has to keep still for {watch.watch_days} days."
    :lift_from_low_side => "The weights are on the low side now. Lift them off!"
    :buy_time => "It will fall at 8°. Add weights to buy time!"
    :no_more_bites => "The buckets are full, so the drill can take no more."
    :draw_upright => "The buckets are full. Weights can still draw it slowly upright."
    :start_again => "The buckets are full, and it still leans. Start again, with fewer bites."
    :introduction => introduction(works.plot)
    :wait_for_clay => "Cavities are still open in the clay. The tower will move when they close."
    :too_far => "Too far! The high side is on the {high_side} now."
    :take_bites => "Take small bites from under the {high_side} side, and watch the pendulum."
  }
}

// The harm would be for the engineer to work against the advice. She decides every half day.
pub proof fn engineer_heeds_advice_to_lift(works: Works, surveys: Int) {
  require advice(works, surveys: surveys) == "The weights are on the low side now. Lift them off!"
    or advice(works, surveys: surveys)
      == "It's upright. Lift the weights off, so that it stands by itself."
  claim engineer.next_command(works)
    == if works.now() % 10 == 0 { some(Command.lift_weight) } else { none }
}

fn cost(grains: Int, surveys: Int) -> Text {
  taken = grains.with_noun("grain", "grains")
  if surveys == 0 { taken } else { "{taken} and {surveys.with_noun("survey", "surveys")}" }
}

// What the advice is, apart from its wording.
type Advice =
  | fallen
  | safe
  | lift_from_upright
  | wait_and_see
  | hands_off
  | lift_from_low_side
  | buy_time
  | no_more_bites
  | draw_upright
  | start_again
  | introduction
  | wait_for_clay
  | too_far
  | take_bites

pub fn urges_restart(works: Works) -> Bool { choose_advice(works) is :fallen | :start_again }

fn choose_advice(works: Works) -> Advice {
  match works.verdict() {
    :fallen => :fallen
    :safe => :safe
    :leaning if works.tower.lean.abs() <= lean_limit => while_upright(works)
    :leaning => while_leaning(works)
  }
}

fn while_upright(works: Works) -> Advice {
  if works.tower.weights != 0 { return :lift_from_upright }
  if days_watched(works) < 3 { :wait_and_see } else { :hands_off }
}

fn while_leaning(works: Works) -> Advice {
  tower = works.tower
  if tower.has_weights_on_low_side() { return :lift_from_low_side }
  if tower.lean.abs() > 7 * degree and tower.can_add_weight() { return :buy_time }
  if not works.ground.has_room_for_spoil() { return with_buckets_full(works) }
  if works.ground.spoil.is_empty() { return :introduction }
  if works.ground.cells.any(is_cavity_in_clay) { return :wait_for_clay }
  if tower.lean * works.plot.lean < 0 { :too_far } else { :take_bites }
}

fn with_buckets_full(works: Works) -> Advice {
  if works.ground.cells.any(cell => cell is :cavity(_)) { return :no_more_bites }
  if works.tower.lean.abs() <= degree { :draw_upright } else { :start_again }
}

fn is_cavity_in_clay(cell: Cell) -> Bool {
  cell is :cavity(cavity) and cavity.left_by.soil == :clay
}

table introduction(plot: Plot) -> Str {
  :meadow => "Press the ground under the high side to take a bite. Yellow sand settles at once, and red clay takes weeks."
  :harbor => "This one leans left, on clay. There's one small pocket of sand under its high side."
  :marsh  => "Deep, soft clay, and it's moving fast. Add weights first, and then count your bites."
}
