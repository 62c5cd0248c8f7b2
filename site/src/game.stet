// The state of the game, and everything that changes it.
import ./rules/calendar { ticks_per_day }
import ./rules/grid { Spot }
import ./rules/works { Works }

pub var works = Works(:meadow)

// The part of a tick that has passed since the last whole one.
pub var tick_part = 0.0

// The cell that the player is pointing at. While they hold it, the drill goes on biting there.
pub var pointed_at: Spot? = none
var is_holding = false

pub fn pass(days: F64) {
  @tick_part += days * F64(ticks_per_day)
  while @tick_part >= 1.0 {
    @tick_part -= 1.0
    if @is_holding and @works.drill.is_ready() { bite() }
    @works.step()
  }
}

pub fn point_at(spot: Spot?) { @pointed_at = spot }

pub fn bite() {
  if @pointed_at is some(spot) { @works.obey(:bite(spot)) }
}

pub fn press() {
  @is_holding = true
  bite()
}

pub fn release() { @is_holding = false }
