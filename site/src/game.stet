// The state of the game, and everything that changes it.
import ./rules/calendar { ticks_per_day }
import ./rules/works { Works }

pub var works = Works(:meadow)

// The part of a tick that has passed since the last whole one.
var tick_part = 0.0

pub fn pass(days: F64) {
  @tick_part += days * F64(ticks_per_day)
  while @tick_part >= 1.0 {
    @tick_part -= 1.0
    @works.step()
  }
}
