// The buttons for the controls, and their tooltips.
import icons { Icon }
import widgets/floating
import widgets/tooltips
import ../game
import ./controls { Control, is_disabled, use }
import ./words

// A button that was clicked has the focus, so any key would bring up its tooltip. Once the mouse
// has left the toolbar, tooltips wait for it to come back, or for Tab.
var wants_tooltips = true

pub fn allow_tooltips_on_tab(event: KeyEvent) {
  if event.key == "Tab" { @wants_tooltips = true }
}

pub view Toolbar() {
  <div
    class="panel toolbar"
    role="group"
    aria-label="Tools"
    on.pointerenter={@wants_tooltips = true}
    on.pointerleave={@wants_tooltips = false}
  >
    <Tool
      control={:add_weight}
      label="Add weight"
      icon={icons.weight}
      data-tip="Lead on the high side slows the creep"
    />
    <Tool
      control={:lift_weight}
      label="Lift weight"
      icon={icons.arrow_up_from_line}
      data-tip="Take one weight off"
    />
    <Tool
      control={:stop_drill}
      label="Stop drill"
      icon={icons.octagon_x}
      data-tip="Call off every bite that hasn't been made"
      on.pointerdown={stop_at_touch(event)}
    />
    <Tool
      control={:survey}
      label="Survey"
      icon={icons.telescope}
      data-tip="See what the tower will do if it's left alone"
    />
    <Tool
      control={:engineer}
      label="Call the engineer"
      icon={icons.hard_hat}
      data-tip="Watch a patient hand do the job"
      aria-pressed={game.has_engineer}
    />
    <Tool
      control={:hurry}
      label="Hurry"
      icon={icons.fast_forward}
      data-tip="Let the days pass four times as fast"
      aria-pressed={game.is_hurrying}
    />
    <Tool
      control={:restart}
      label="Start again"
      icon={icons.rotate_ccw}
      data-tip="Put every grain back"
      class.urged={words.urges_restart(game.works)}
    />
    <Tool control={:help} label="Help" icon={icons.circle_question_mark} data-tip="How to play"/>
  </div>
  <tooltips.Tooltips
    popup_class={if @wants_tooltips { "tooltip" } else { "tooltip unwanted" }}
    placement={floating.Placement { side: :top, align: :center }}
  />
}

view Tool(control: Control, label: Str, icon: icons.Drawing, ...button) {
  <button aria-label={label} disabled={is_disabled(control)} on.click={use(control)} ...>
    <Icon name={icon}/>
    <span>{label}</span>
  </button>
}

// A browser gives no click for a finger while another one is holding the ground.
fn stop_at_touch(event: PointerEvent) {
  if event.touch { use(:stop_drill) }
}
