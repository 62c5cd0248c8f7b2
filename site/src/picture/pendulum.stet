// The pendulum, which hangs down the face of the tower and points at a scale near its foot.
import shading { Vec2, srgb, vec2, white }
import ../rules/footing { degree }
import ../rules/watch { lean_limit }
import ./masonry
import ./sketch { Sketch }
import ./stance { Stance }

const brass = srgb(0xf0b040)
pub const wire = srgb(0xe8402c)
const slate = srgb(0x20303c)
const safe_green = srgb(0x38d078)

const hook = vec2(0, 1 - masonry.belfry_start)
const length: F32 = 97

// `angle` is the lean that it points to, in radians. That swings about the true lean for a while
// after the tower moves.
pub type Pendulum { pub readonly angle: F32, speed: F32 = 0 }

pub fn Pendulum.new(lean: F32) -> Pendulum { Pendulum { angle: lean } }

// Long steps would make the swing grow, so the time is cut into short ones.
pub fn Pendulum.follow(edit self, lean: F32, days: F32) {
  steps = (days * 60).ceil().to_int_clamped()
  for _ in 0..steps {
    @speed += ((lean - @angle) * 14 - @speed * 0.7) * days / F32(steps)
    @angle += @speed * days / F32(steps)
  }
}

pub fn Pendulum.sketch(self, edit sketch: Sketch, stance: Stance) {
  sketch_scale(edit sketch, stance)
  sketch.move_to(stance.place(hook), stance.angle - @angle)
  sketch.rod(Vec2.zero(), vec2(0, length - 5), 0.26, wire)
  sketch.disc(Vec2.zero(), 0.9, brass)
  sketch_bob(edit sketch, vec2(0, length), 1.9)
}

// The bob's point is at `tip`.
pub fn sketch_bob(edit sketch: Sketch, tip: Vec2, radius: F32) {
  center = tip - vec2(0, radius * 2.2)
  sketch.box(tip - vec2(0, radius * 0.85), vec2(1.7, 1.7) * radius, brass * 0.45, taper: -1)
  sketch.disc(center, radius, brass * 0.4)
  sketch.disc(center - radius * 0.07, radius * 0.84, brass)
  sketch.disc(center - radius * 0.32, radius * 0.24, brass.mix(white, 0.7))
}

fn sketch_scale(edit sketch: Sketch, stance: Stance) {
  sketch.move_to(stance.place(hook + vec2(0, length + 1)), stance.angle)
  per_degree = F32(footing.radians(degree)) * length
  sketch.box(Vec2.zero(), vec2(per_degree * 16 + 3.2, 4.6), brass * 0.7, rounding: 1)
  sketch.box(Vec2.zero(), vec2(per_degree * 16 + 2.4, 3.8), slate, rounding: 0.7)
  sketch.box(Vec2.zero(), vec2(F32(footing.radians(lean_limit)) * length * 2, 3.8), safe_green)
  for mark in 1..=8 {
    for x in [F32(mark) * per_degree, F32(-mark) * per_degree] {
      sketch.box(
        vec2(x, 0),
        vec2(0.3, if mark % 4 == 0 { 2.8 } else { 1.5 }),
        if mark == 8 { wire } else { white },
      )
    }
  }
}
