// The buttons, the keys that do the same things, and the help.
import icons { Icon }
import widgets/dialog
import widgets/floating
import widgets/shortcuts { Command }
import widgets/tooltips
import ../game
import ../hold
import ../rules/plots { Plot }
import ./words

type Control =
  | add_weight
  | lift_weight
  | stop_drill
  | survey
  | engineer
  | hurry
  | restart
  | help
  | bite
  | aim(Int, Int)

pub const commands: List<Command<Control>> = [
  Command { id: :aim(-2, 0), label: "Aim left", keys: "left" },
  Command { id: :aim(2, 0), label: "Aim right", keys: "right" },
  Command { id: :aim(0, -2), label: "Aim higher", keys: "up" },
  Command { id: :aim(0, 2), label: "Aim deeper", keys: "down" },
  Command { id: :bite, label: "Take a bite", keys: "b" },
  Command { id: :add_weight, label: "Add weight", keys: "w" },
  Command { id: :lift_weight, label: "Lift weight", keys: "l" },
  Command { id: :stop_drill, label: "Stop drill", keys: "x" },
  Command { id: :survey, label: "Survey", keys: "s" },
  Command { id: :engineer, label: "Call the engineer", keys: "e" },
  Command { id: :hurry, label: "Hurry", keys: "h" },
  Command { id: :help, label: "Help", keys: "?" },
]

var listener = shortcuts.Listener()

// The game waits while this is true.
pub var shows_help = false

// A button that was clicked has the focus, so any key would bring up its tooltip. Once the mouse
// has left the toolbar, tooltips wait for it to come back, or for Tab.
var wants_tooltips = true

pub fn press_key(event: KeyEvent) {
  if event.key == "Tab" { @wants_tooltips = true }
  pressed = @listener.press(event, commands)
  update_hold(pressed, event.repeat)
  if pressed is some(control) and (not event.repeat or can_repeat(control)) { use(control) }
}

pub fn release_key(event: KeyEvent) {
  if event.key is "b" | "B" { hold.end(:bite_key_let_go) }
}

task end_hold_on_leaving {
  loop {
    await Window.wait_for(["blur"])
    hold.end(:window_left)
  }
}

// A keyboard repeats only the last key that went down, so any other key ends a hold of B. A survey
// mustn't, and nor must the key of a disabled button.
fn update_hold(pressed: Control?, is_repeat: Bool) {
  match pressed {
    some(:bite) => hold.begin_by_key(is_repeat)
    some(control) if control == :survey or is_disabled(control) => hold.keep_up_key()
    else => hold.end(:other_key)
  }
}

// A held key repeats far faster than the drill bites, so its orders would pile up and outlast it.
fn can_repeat(control: Control) -> Bool {
  match control {
    :bite => hold.counts_repeats() and game.works.drill.is_ready()
    :aim(_, _) | :add_weight | :lift_weight => true
    :stop_drill | :survey | :engineer | :hurry | :restart | :help => false
  }
}

// A button and its key both go by this.
fn is_disabled(control: Control) -> Bool {
  tower = game.works.tower
  match control {
    :add_weight => tower.has_fallen() or not tower.can_add_weight()
    :lift_weight => tower.has_fallen() or tower.weights == 0
    :stop_drill | :engineer => tower.has_fallen()
    :survey => not game.outlook.can_survey()
    :hurry | :restart | :help | :bite | :aim(_, _) => false
  }
}

fn use(control: Control) {
  if is_disabled(control) { return }
  match control {
    :add_weight => game.command(:add_weight)
    :lift_weight => game.command(:lift_weight)
    :stop_drill => game.stop_drill()
    :survey => game.look_ahead()
    :engineer => game.toggle_engineer()
    :hurry => game.toggle_hurry()
    :restart => game.start(game.works.plot)
    :help => @shows_help = true
    :bite => game.bite()
    :aim(across, down) => game.nudge_aim(across, down)
  }
}

// A browser gives no click for a finger while another one is holding the ground.
fn stop_at_touch(event: PointerEvent) {
  if event.touch { use(:stop_drill) }
}

pub view PlotPicker() {
  <div class="segmented" role="group" aria-label="Tower">
    for plot in Plot.all {
      <button aria-pressed={plot == game.works.plot} on.click={game.choose(plot)}>
        {plot.title}
      </button>
    }
  </div>
}

pub view Toolbar() {
  <div
    class="panel toolbar"
    role="group"
    aria-label="Tools"
    on.pointerenter={@wants_tooltips = true}
    on.pointerleave={@wants_tooltips = false}
  >
    <Tool
      control={:add_weight}
      label="Add weight"
      icon={icons.weight}
      data-tip="Lead on the high side slows the creep"
    />
    <Tool
      control={:lift_weight}
      label="Lift weight"
      icon={icons.arrow_up_from_line}
      data-tip="Take one weight off"
    />
    <Tool
      control={:stop_drill}
      label="Stop drill"
      icon={icons.octagon_x}
      data-tip="Call off every bite that hasn't been made"
      on.pointerdown={stop_at_touch(event)}
    />
    <Tool
      control={:survey}
      label="Survey"
      icon={icons.telescope}
      data-tip="See what the tower will do if it's left alone"
    />
    <Tool
      control={:engineer}
      label="Call the engineer"
      icon={icons.hard_hat}
      data-tip="Watch a patient hand do the job"
      aria-pressed={game.has_engineer}
    />
    <Tool
      control={:hurry}
      label="Hurry"
      icon={icons.fast_forward}
      data-tip="Let the days pass four times as fast"
      aria-pressed={game.is_hurrying}
    />
    <Tool
      control={:restart}
      label="Start again"
      icon={icons.rotate_ccw}
      data-tip="Put every grain back"
      class.urged={words.urges_restart(game.works)}
    />
    <Tool control={:help} label="Help" icon={icons.circle_question_mark} data-tip="How to play"/>
  </div>
  <tooltips.Tooltips
    popup_class={if @wants_tooltips { "tooltip" } else { "tooltip unwanted" }}
    placement={floating.Placement { side: :top, align: :center }}
  />
  if @shows_help { <Help/> }
}

view Tool(control: Control, label: Str, icon: icons.Drawing, ...button) {
  <button aria-label={label} disabled={is_disabled(control)} on.click={use(control)} ...>
    <Icon name={icon}/>
    <span>{label}</span>
  </button>
}

view Help() {
  <dialog.Dialog class="help" aria-label="How to play" on.close={@shows_help = false}>
    <h2 tabindex="-1" autofocus>"How to play"</h2>
    <ul>
      <li>
        "Press the ground under the high side, and the drill takes five grains. Hold to go on biting. A bite near the edge turns the tower most."
      </li>
      <li>
        "The tower follows only as the cavity closes. That takes a day or two in yellow sand, and up to 20 days in red clay."
      </li>
      <li>
        "Stop drill calls off every bite that hasn't been made yet, even the one that the drill is on its way to. It also sends the engineer away and ends a hold. Bites already made stay made."
      </li>
      <li>
        "The line under the advice describes a bite at your aim: whether it has any clay, and about how far it would turn the tower. “Low side!” warns that it's on the side that the tower leans toward."
      </li>
      <li>
        "Survey tells what the tower will do if it's left alone, up to 60 days ahead, and dashes that on the pendulum's trace. Ordering or calling off a bite, or a weight going on or off, puts it out of date. Surveys are unlimited, but they're counted."
      </li>
      <li>
        "Past 1° the tower creeps further by itself, and at 8° it falls. Weights slow the creep."
      </li>
      <li>
        "It's declared safe after 21 days within 0.5° of upright, moving no more than 0.01° a day, with no weights and no drilling."
      </li>
    </ul>
    <shortcuts.Sheet commands={commands}/>
    <button class="primary" on.click={@shows_help = false}>"Back to the tower"</button>
  </dialog.Dialog>
}
