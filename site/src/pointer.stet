// Turns what the mouse and the fingers do on the picture into aims, presses and releases.
import shading { vec2 }
import ./game
import ./layout
import ./picture/rig { Rig }
import ./picture/view { View }
import ./rules/grid { Spot }

// A narrow picture slides along with the rig, and makes way for a panel that grows. So a pointer
// that's down goes by the view that it pressed, which keeps its aim on the same ground.
data Hold { pointer_id: Int, is_mouse: Bool, pressed: View }

var hold: Hold? = none

// A second finger only takes over by pressing the ground.
pub fn press(event: PointerEvent) {
  pressed = view_now()
  spot = spot_under(event, pressed)
  if is_bystander(event) and spot is none { return }
  game.point_at(spot)
  if event.button != 0 { return }
  @hold = Hold { pointer_id: event.id, is_mouse: not (event.touch or event.pen), pressed }
  game.press()
}

pub fn move(event: PointerEvent) {
  if not is_bystander(event) {
    game.point_at(spot_under(event, @hold?.pressed else view_now()))
  }
}

pub fn release(event: PointerEvent) {
  if not is_bystander(event) { let_go() }
}

// The browser's menu may swallow a mouse's release. A finger calls for a menu just by holding
// still, so its hold goes on.
pub fn yield_to_menu() {
  if @hold?.is_mouse == true { let_go() }
}

fn let_go() {
  @hold = none
  game.release()
}

pub fn leave(event: PointerEvent) {
  if not is_bystander(event) { game.point_at(none) }
}

fn is_bystander(event: PointerEvent) -> Bool { @hold is some(hold) and hold.pointer_id != event.id }

fn view_now() -> View {
  View.whole(layout.measure(), Rig.of(game.works.drill, game.tick_part).side)
}

fn spot_under(event: PointerEvent, shown: View) -> Spot? {
  size = vec2(F32(max(event.width, 1.0)), F32(max(event.height, 1.0)))
  shown.spot_at(vec2(F32(event.x), F32(event.y)) / size)
}
