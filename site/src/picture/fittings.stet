// What's fixed to the tower: its bell, its flag and its stack of weights.
import shading { Rgb, saturate, sign, sin, srgb, vec2 }
import ../rules/tower { most_weights }
import ./masonry
import ./sketch { Sketch }
import ./stance { Stance }

const iron = srgb(0x272c36)
const lead = srgb(0x566078)
const bronze = srgb(0xd8a040)

// `weights` is negative for a stack on the left. It's fractional while one is being moved.
pub fn sketch_weights(edit sketch: Sketch, stance: Stance, weights: F32) {
  sketch.move_to(stance.base, stance.angle, stretch: sign(weights))
  shelf = vec2(28.6, -masonry.plinth_top)
  sketch.opacity = saturate(weights.abs() * 3)
  sketch.box(shelf + vec2(0, 0.4), vec2(11, 0.8), iron)
  sketch.rod(shelf + vec2(4.4, 0.5), shelf + vec2(3, 4.4), 0.35, iron)
  for k in 0..most_weights {
    sketch.opacity = saturate(weights.abs() - F32(k))
    ingot = shelf - vec2(0, 1.5 + F32(k) * 3 + (1 - sketch.opacity) * 14)
    sketch.box(ingot, vec2(10, 2.9), lead, rounding: 0.4, taper: 0.14)
    sketch.box(ingot - vec2(0, 1.1), vec2(8.2, 0.4), lead * 2.4)
  }

  sketch.opacity = 1
}

// The bell swings by the angle `swing`.
pub fn sketch_bell(edit sketch: Sketch, stance: Stance, swing: F32) {
  sketch.move_to(stance.place(vec2(0, 4.4 - masonry.top)), swing)
  sketch.rod(vec2(0, 0), vec2(0, 6), 0.25, iron)
  sketch.disc(vec2(0, 2.3), 1.25, bronze)
  sketch.box(vec2(0, 3.8), vec2(3.8, 3), bronze, taper: 0.36)
  sketch.box(vec2(0, 5.3), vec2(4.4, 0.6), bronze * 1.2, rounding: 0.3)
}

pub fn sketch_flag(edit sketch: Sketch, stance: Stance, color: Rgb, time: F32) {
  sketch.move_to(stance.place(vec2(0, -masonry.top)), stance.angle)
  for strip in 0..24 {
    along = F32(strip) / 24
    ripple = sin(along * 7 - time * 6)
    at = vec2(0.5 + along * 11, -9.6 + ripple * along)
    sketch.box(at, vec2(0.9, 4.6 - along * 3.8), color * (0.9 + ripple * 0.22))
  }

  sketch.rod(vec2(0, 0), vec2(0, -12.4), 0.25, iron)
  sketch.disc(vec2(0, -12.7), 0.6, bronze)
}
