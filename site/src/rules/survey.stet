// Looking ahead. A survey plays a copy of the works on by the same rules, and with the same luck.
import ./calendar { ticks_per_day }
import ./footing { Lean }
import ./tower { Weights }
import ./works { Command, Verdict, Works }

const most_ticks = 60 * ticks_per_day

// What the logbook shows at the end of a survey.
pub data Ending { verdict: Verdict, day: Int, lean: Lean, weights: Weights }

// `leans` has the lean at each tick that's still to come, and the last of them is the ending's.
pub data Forecast { leans: List<Lean>, ending: Ending }

pub type Survey = absent | standing(Forecast) | lapsed

// The works, and what the player has been told of their future. Every order and every tick goes
// through here, so that a survey can't outlast its truth.
pub type Outlook {
  pub readonly works: Works,
  pub readonly survey: Survey = :absent,
  pub readonly survey_count: Int = 0,
}

pub fn Outlook.new(take works: Works) -> Outlook { Outlook { works } }

pub fn Outlook.can_survey(self) -> Bool { @works.verdict() == :leaning }

pub fn Outlook.look_ahead(edit self) {
  if not @can_survey() { return }
  @survey = :standing(forecast_for(@works))
  @survey_count += 1
}

fn forecast_for(works: Works) -> Forecast {
  var future = copy works, leans = List<Lean>()
  while leans.size < most_ticks and future.verdict() == :leaning {
    future.step()
    leans.push(future.tower.lean)
  }

  Forecast { leans, ending: ending_of(future) }
}

fn ending_of(works: Works) -> Ending {
  Ending {
    verdict: works.verdict(),
    day: works.day(),
    lean: works.tower.lean,
    weights: works.tower.weights,
  }
}

pub fn Outlook.obey(edit self, command: Command) {
  before = (@works.drill.orders.size, @works.tower.weights)
  @works.obey(command)
  was_accepted = (@works.drill.orders.size, @works.tower.weights) != before
  if was_accepted and @survey is :standing(_) { @survey = :lapsed }
}

pub fn Outlook.step(edit self) {
  @works.step()
  if edit @survey is :standing(forecast) {
    _ = forecast.leans.remove(0)
    if forecast.leans.is_empty() { @survey = :absent }
  }
}

// The leans that a standing survey foretells, from the next tick to its end.
pub fn Outlook.leans_ahead(self) -> [Lean] {
  if @survey is :standing(forecast) { forecast.leans } else { [] }
}
