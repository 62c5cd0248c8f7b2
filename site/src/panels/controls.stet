// What the player can ask for. A button and its key both come here, so they can't disagree.
import ../game

pub type Control =
  | add_weight
  | lift_weight
  | stop_drill
  | survey
  | engineer
  | hurry
  | restart
  | help
  | bite
  | aim(Int, Int)

// The game waits while this is true.
pub var shows_help = false

pub fn close_help() { @shows_help = false }

pub fn is_disabled(control: Control) -> Bool {
  tower = game.works.tower
  match control {
    :add_weight => tower.has_fallen() or not tower.can_add_weight()
    :lift_weight => tower.has_fallen() or tower.weights == 0
    :stop_drill | :engineer => tower.has_fallen()
    :survey => not game.outlook.can_survey()
    :hurry | :restart | :help | :bite | :aim(_, _) => false
  }
}

pub fn use(control: Control) {
  if is_disabled(control) { return }
  match control {
    :add_weight => game.command(:add_weight)
    :lift_weight => game.command(:lift_weight)
    :stop_drill => game.stop_drill()
    :survey => game.look_ahead()
    :engineer => game.toggle_engineer()
    :hurry => game.toggle_hurry()
    :restart => game.start(game.works.plot)
    :help => @shows_help = true
    :bite => game.bite()
    :aim(across, down) => game.nudge_aim(across, down)
  }
}
