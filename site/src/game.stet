// The state of the game, and everything that changes it.
import ./hold
import ./rules/calendar { ticks_per_day }
import ./rules/engineer
import ./rules/grid { Spot }
import ./rules/plots { Plot }
import ./rules/survey { Outlook }
import ./rules/works { Command, Verdict, Works }

pub var outlook = Outlook(Works(:meadow))
pub live works = @outlook.works

// This counts the fresh starts, each of which settles a little differently.
pub var attempt = 1

pub var has_engineer = false
pub var is_hurrying = false
pub live days_per_second = if @is_hurrying { 4.0 } else { 1.0 }

// The part of a tick that has passed since the last whole one.
pub var tick_part = 0.0

// The cell that the player is pointing at.
pub var pointed_at: Spot? = none

// Where B would send the drill, and where the arrow keys start from.
pub live wanted = @pointed_at else @works.drill.aim()

pub fn start(plot: Plot) {
  @attempt += 1
  @outlook = Outlook(Works(plot, seed: @attempt))
  (@has_engineer, @is_hurrying, @pointed_at) = (false, false, none)
}

pub fn choose(plot: Plot) {
  if plot != @works.plot { start(plot) }
}

pub fn toggle_hurry() { @is_hurrying = not @is_hurrying }

pub fn toggle_engineer() { @has_engineer = not @has_engineer }

// The engineer stands back as soon as the player does anything.
pub fn command(order: Command) {
  @has_engineer = false
  @outlook.obey(order)
}

// Calling off the last bite can bring the verdict of safe, with no tick between.
pub fn stop_drill() {
  hold.end(:stop)
  before = @works.verdict()
  command(:stop_drill)
  greet_verdict(before)
}

// This isn't an order, so the engineer stays at work.
pub fn look_ahead() { @outlook.look_ahead() }

pub fn pass(days: F64) {
  @tick_part += days * F64(ticks_per_day)
  while @tick_part >= 1.0 {
    @tick_part -= 1.0
    tick()
  }
}

fn tick() {
  if hold.wants_bite(@pointed_at is not none) and @works.drill.is_ready() { bite() }
  heed_engineer()
  before = @works.verdict()
  @outlook.step()
  greet_verdict(before)
}

// The fall and the fireworks are shown at their own pace.
fn greet_verdict(before: Verdict) {
  if before == :leaning and @works.verdict() != :leaning {
    (@has_engineer, @is_hurrying) = (false, false)
  }
}

fn heed_engineer() {
  if @has_engineer and engineer.next_command(@works) is some(order) { @outlook.obey(order) }
}

pub fn point_at(spot: Spot?) { @pointed_at = spot }

pub fn nudge_aim(across: Int, down: Int) { @pointed_at = @works.nudged(@wanted, across, down) }

pub fn bite() { command(:bite(@wanted)) }
