// Looking ahead. A survey plays a copy of the works on by the same rules, and with the same luck.
import ./calendar { ticks_per_day }
import ./footing { Lean }
import ./tower { Weights }
import ./works { Command, Verdict, Works }

const most_ticks = 60 * ticks_per_day

// What the logbook shows at the end of a survey.
pub data Ending { verdict: Verdict, day: Int, lean: Lean, weights: Weights }

// `leans` has the lean at each tick that's still to come, and the last of them is the ending's.
pub data Forecast { leans: List<Lean>, ending: Ending }

pub type Survey = absent | standing(Forecast) | lapsed

// The works, and what the player has been told of their future. Every order and every tick goes
// through here, so that a survey can't outlast its truth.
pub type Outlook {
  pub readonly works: Works,
  pub readonly survey: Survey = :absent,
  pub readonly survey_count: Int = 0,
  course: ProofOnly<List<Works>> = proof_only([]),
}
  // A standing survey is true of the works as they are now.
  claim if @survey is :standing(forecast) {
    describes(forecast, @course) and identical(@course[0], @works)
  }

// A course is the works at each tick from now to a survey's end, if no order is given.
spec fn is_course(course: [Works], leans: [Lean]) -> Bool {
  course.size == leans.size + 1
    and (every k, lean in leans {
      course[k].verdict() == :leaning
        and is_next(course[k], course[k + 1])
        and course[k + 1].tower.lean == lean
    })
}

spec fn describes(forecast: Forecast, course: [Works]) -> Bool {
  forecast.leans.size > 0
    and is_course(course, forecast.leans)
    and shows(course[forecast.leans.size], forecast.ending)
}

spec fn shows(works: Works, ending: Ending) -> Bool {
  ending.verdict == works.verdict()
    and ending.day == works.day()
    and ending.lean == works.tower.lean
    and ending.weights == works.tower.weights
}

spec fn is_next(works: Works, next: Works) -> Bool {
  after_tick(works) is some(after) and identical(after, next)
}

// These two are only for the claims. To a proof, this one gives none if the tick doesn't return.
fn after_tick(works: Works) -> Works? {
  var after = copy works
  after.step()
  after
}

fn after_order(works: Works, command: Command) -> Works {
  var after = copy works
  after.obey(command)
  after
}

pub fn Outlook.new(take works: Works) -> Outlook {
  claim never panics
  claim terminates
  claim identical(result.works, works) and result.survey == :absent and result.survey_count == 0

  Outlook { works }
}

pub fn Outlook.can_survey(self) -> Bool { @works.verdict() == :leaning }

pub fn Outlook.look_ahead(edit self) {
  claim terminates

  // The harm would be for a look to change what it looks at.
  claim identical(@works, old @works)

  // It looks as far as a verdict, or exactly 60 days.
  claim if old @works.verdict() == :leaning {
    @survey_count == old @survey_count + 1
      and @survey is :standing(forecast)
      and forecast.leans.size <= 1200
      and (forecast.leans.size == 1200 or forecast.ending.verdict != :leaning)
  } else {
    identical(self, old self)
  }

  if not @can_survey() { return }
  var future = copy @works, leans = List<Lean>()
  var course: ProofOnly<List<Works>> = proof_only([future])
  while leans.size < most_ticks and future.verdict() == :leaning {
    invariant leans.size <= 1200 and is_course(course, leans)
    invariant identical(course[0], @works) and identical(course[leans.size], future)

    future.step()
    leans.push(future.tower.lean)
    course = proof_only(course + [future])
  }

  @survey = :standing(Forecast { leans, ending: ending_of(future) })
  @course = course
  @survey_count += 1
}

fn ending_of(works: Works) -> Ending {
  Ending {
    verdict: works.verdict(),
    day: works.day(),
    lean: works.tower.lean,
    weights: works.tower.weights,
  }
}

pub fn Outlook.obey(edit self, command: Command) {
  claim never panics
  claim terminates
  claim identical(@works, after_order(old @works, command)) and @survey_count == old @survey_count

  // A survey lapses just when the drill's errands or the weights have changed.
  claim if old @survey is :standing(_)
      and (@works.drill.errands() != old @works.drill.errands()
        or @works.tower.weights != old @works.tower.weights) {
    @survey == :lapsed
  } else {
    @survey == old @survey
  }

  before = orders_in_force(@works)
  @works.obey(command)
  if orders_in_force(@works) != before and @survey is :standing(_) { @survey = :lapsed }
}

// Any command that has an effect changes one of these.
fn orders_in_force(works: Works) -> (Int, Bool, Weights) {
  (works.drill.orders.size, works.drill.has_errands(), works.tower.weights)
}

pub fn Outlook.step(edit self) {
  claim never panics
  claim terminates
  claim is_next(old @works, @works) and @survey_count == old @survey_count

  // The tower does just what a standing survey said, which goes when its end has come.
  claim if old @survey is :standing(said) {
    @works.tower.lean == said.leans[0]
      and if said.leans.size == 1 {
        shows(@works, said.ending) and @survey == :absent
      } else {
        @works.verdict() == :leaning
          and @survey is :standing(rest)
          and rest.leans == said.leans[1..]
          and rest.ending == said.ending
      }
  } else {
    @survey == old @survey
  }

  @works.step()
  if edit @survey is :standing(forecast) {
    _ = forecast.leans.remove(0)
    @course = proof_only(@course[1..])
    if forecast.leans.is_empty() { @survey = :absent }
  }
}

// The leans that a standing survey foretells, from the next tick to its end.
pub fn Outlook.leans_ahead(self) -> [Lean] {
  if @survey is :standing(forecast) { forecast.leans } else { [] }
}
