// Turns what the mouse and the fingers do on the picture into aims, bites and holds.
import shading { vec2 }
import ./game
import ./hold { Press }
import ./layout
import ./picture/rig { Rig }
import ./picture/view { View }
import ./rules/grid { Spot }

// A second finger only takes over by pressing the ground.
pub fn press(event: PointerEvent) {
  pressed = view_now()
  spot = spot_under(event, pressed)
  if is_bystander(event) and spot is none { return }
  game.point_at(spot)
  if event.button != 0 { return }
  is_mouse = not (event.touch or event.pen)
  hold.begin_by_pointer(Press { pointer_id: event.id, is_mouse, view: pressed })
  if spot is not none { game.bite() }
}

pub fn move(event: PointerEvent) {
  if not is_bystander(event) {
    game.point_at(spot_under(event, hold.press()?.view else view_now()))
  }
}

pub fn release(event: PointerEvent) {
  if not is_bystander(event) { hold.end(:pointer_let_go) }
}

pub fn leave(event: PointerEvent) {
  if not is_bystander(event) { game.point_at(none) }
}

fn is_bystander(event: PointerEvent) -> Bool {
  hold.press() is some(held) and held.pointer_id != event.id
}

fn view_now() -> View {
  View.whole(layout.measure(), Rig.of(game.works.drill, game.tick_part).side)
}

fn spot_under(event: PointerEvent, shown: View) -> Spot? {
  size = vec2(F32(max(event.width, 1.0)), F32(max(event.height, 1.0)))
  shown.spot_at(vec2(F32(event.x), F32(event.y)) / size)
}
