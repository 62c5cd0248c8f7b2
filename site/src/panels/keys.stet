// Which key works which control, and what it does when it's held.
import widgets/shortcuts { Command }
import ../game
import ../hold
import ./controls { Control, is_disabled, use }

pub const commands: List<Command<Control>> = [
  Command { id: :aim(-2, 0), label: "Aim left", keys: "left" },
  Command { id: :aim(2, 0), label: "Aim right", keys: "right" },
  Command { id: :aim(0, -2), label: "Aim higher", keys: "up" },
  Command { id: :aim(0, 2), label: "Aim deeper", keys: "down" },
  Command { id: :bite, label: "Take a bite", keys: "b" },
  Command { id: :add_weight, label: "Add weight", keys: "w" },
  Command { id: :lift_weight, label: "Lift weight", keys: "l" },
  Command { id: :stop_drill, label: "Stop drill", keys: "x" },
  Command { id: :survey, label: "Survey", keys: "s" },
  Command { id: :engineer, label: "Call the engineer", keys: "e" },
  Command { id: :hurry, label: "Hurry", keys: "h" },
  Command { id: :help, label: "Help", keys: "?" },
]

var listener = shortcuts.Listener()

pub fn press(event: KeyEvent) {
  pressed = @listener.press(event, commands)
  update_hold(pressed, event.repeat)
  if pressed is some(control) and (not event.repeat or can_repeat(control)) { use(control) }
}

pub fn release(event: KeyEvent) {
  if event.key is "b" | "B" { hold.end(:bite_key_let_go) }
}

task end_hold_on_leaving {
  loop {
    await Window.wait_for(["blur"])
    hold.end(:window_left)
  }
}

// A keyboard repeats only the last key that went down, so any other key ends a hold of B. A survey
// mustn't, and nor must the key of a disabled button.
fn update_hold(pressed: Control?, is_repeat: Bool) {
  match pressed {
    some(:bite) => hold.begin_by_key(is_repeat)
    some(control) if control == :survey or is_disabled(control) => hold.keep_up_key()
    else => hold.end(:other_key)
  }
}

// A held key repeats far faster than the drill bites, so its orders would pile up and outlast it.
fn can_repeat(control: Control) -> Bool {
  match control {
    :bite => hold.counts_repeats() and game.works.drill.is_ready()
    :aim(_, _) | :add_weight | :lift_weight => true
    :stop_drill | :survey | :engineer | :hurry | :restart | :help => false
  }
}
