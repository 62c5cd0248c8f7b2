// What's marked on the ground: the open cavities, and where the drill is to bite.
import shading { Vec2, fract, sin, srgb, vec2, white }
import ../rules/grid { Spot }
import ../rules/works { Works, first_aim }
import ./sketch { Sketch }
import ./view

const hollow = srgb(0x0c0808)
const outline = srgb(0x8cf4ff)
const ink = srgb(0x14202c)

// The outlines go first, so that cavities which touch look like one.
pub fn sketch_cavities(edit sketch: Sketch, cavities: [Vec2], time: F32) {
  for at in cavities {
    sketch.disc(at, 0.95, outline * (0.75 + sin(time * 4) * 0.25))
  }

  for at in cavities { sketch.disc(at, 0.7, hollow) }
}

// `pointed_at` is where the player is pointing, if that's at the ground.
pub fn sketch_aims(edit sketch: Sketch, works: Works, pointed_at: Spot?, time: F32) {
  if works.tower.has_fallen() { return }
  for order in works.drill.orders { sketch.ring(view.center_of(order), 1.6, 0.35, white) }

  if pointed_at is some(wanted) {
    // The crosshair would hide the bite, so it goes while the drill is there.
    if works.aim_for(wanted) is some(aim) and works.drill.tip() != aim {
      sketch_crosshair(edit sketch, view.center_of(aim))
    }
  } else if works.ground.spoil.is_empty() and works.drill.is_ready() {
    invite(edit sketch, works, time)
  }
}

fn sketch_crosshair(edit sketch: Sketch, at: Vec2) {
  for (thickness, color) in [(F32(0.9), ink), (F32(0.4), white)] {
    sketch.ring(at, 2.6, thickness, color)
    for arm in [vec2(1, 0), vec2(0, 1), vec2(-1, 0), vec2(0, -1)] {
      sketch.rod(at + arm * 2.6, at + arm * 4.2, thickness / 2, color)
    }
  }
}

// Until the first bite, ripples spread from a good place for it. The drill begins there, but a stop
// can leave it aimed at a bite that the player thought better of.
fn invite(edit sketch: Sketch, works: Works, time: F32) {
  good_place = first_aim(works.plot)
  if works.drill.move.to != good_place { return }
  aim = works.aim_for(good_place) else return
  age = fract(time * 0.7)
  sketch.opacity = (1 - age) * 0.45
  sketch.disc(view.center_of(aim), 2.6 + age * 7, outline)
  sketch.opacity = 1
  sketch_crosshair(edit sketch, view.center_of(aim))
}
