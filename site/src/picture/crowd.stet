// The onlookers and the swifts. They keep no state but their mood, which follows the tower's.
import shading { Rgb, Vec2, clamp, cos, mix, random, saturate, sign, sin, smoothstep, srgb, vec2 }
import ../rules/footing { degree }
import ../rules/works { Works }
import ./sketch { Sketch }

const coats: [Rgb; _] = [
  srgb(0xe04838), srgb(0x2c6cd0), srgb(0xf8f0e0), srgb(0xf0b428), srgb(0x9048b0),
]

const skins: [Rgb; _] = [srgb(0xf4c8a4), srgb(0xc88c60), srgb(0x80502c)]
const dark = srgb(0x242838)

// Both moods run from 0 to 1.
pub type Crowd { alarm: F32 = 0, pub readonly joy: F32 = 0 }

pub fn Crowd.new() -> Crowd { Crowd {} }

// Everyone has left by the time that the tower falls.
pub fn Crowd.follow(edit self, works: Works, days: F32) {
  @alarm = saturate(@alarm + (if works.tower.lean.abs() > 7 * degree { days } else { -days }) / 7)
  @joy = saturate(@joy + (if works.verdict() == :safe { days } else { -days }))
}

// `hand` is where the arms reach from the shoulder, and `stride` is how far apart the feet are.
data Pose { feet: Vec2, facing: F32, stride: F32, hand: Vec2 }

pub fn Crowd.sketch_people(self, edit sketch: Sketch, lean: F32, time: F32) {
  for k in 0..20 { sketch_person(edit sketch, @stroller(k, time), k) }

  // There's always someone who pretends to hold it up.
  sketch.opacity = smoothstep(0.015, 0.03, lean.abs())
  feet = vec2(sign(lean) * mix(41, 260, @alarm), -2.5)
  sketch_person(
    edit sketch,
    Pose { feet, facing: -sign(lean), stride: 1.1, hand: vec2(1.8, -1.2) },
    0,
  )
  sketch.opacity = 1
}

// The people are numbered from the back of the lawn.
fn Crowd.stroller(self, k: Int, time: F32) -> Pose {
  side = F32(k % 2 * 2 - 1)
  phase = time * (0.05 + random(k) * 0.05) + F32(k) * 2.1
  distance = 62 + random(k + 100) * 100 + sin(phase) * 20
  is_running = 0 < @alarm < 1
  stride = sin(time * (if is_running { 16 } else { 6 }) + F32(k)) * max(cos(phase).abs(), @alarm)
  hop = sin(time * 5 + F32(k)).abs() * 1.6 * @joy
  Pose {
    feet: vec2(side * mix(distance, distance + 260, @alarm), -5.5 + F32(k) * 0.2 - hop),
    facing: side * (if is_running { 1 } else { clamp(cos(phase) * 99, -1, 1) }),
    stride: stride * 0.8,
    hand: vec2(stride * 0.6, 1.7).mix(vec2(1.1, -1.8), max(@joy, saturate(@alarm * 9))),
  }
}

fn sketch_person(edit sketch: Sketch, pose: Pose, k: Int) {
  (coat, shoulder) = (coats[k % coats.size], vec2(0, -4.1))
  sketch.move_to(pose.feet, stretch: sign(pose.facing))
  for step in [pose.stride, -pose.stride] {
    sketch.rod(vec2(0, -2.3), vec2(step, -0.2), 0.33, dark)
  }

  sketch.rod(vec2(0, -2.7), shoulder, 0.68, coat)
  sketch.rod(shoulder, shoulder + pose.hand, 0.27, coat * 0.75)
  sketch.disc(vec2(-0.1, -5.6), 0.68, dark)
  sketch.disc(vec2(0.1, -5.4), 0.6, skins[k % skins.size])
}

// Swifts circle the belfry, and keep well away from it when they're alarmed.
pub fn Crowd.sketch_birds(self, edit sketch: Sketch, belfry: Vec2, time: F32) {
  for k in 0..11 {
    phase = time * (0.3 + random(k) * 0.2) + F32(k) * 1.7
    radius = (30 + random(k + 50) * 40) * (1 + @alarm * 1.5)
    at = belfry + vec2(sin(phase) * radius, 18 + sin(phase * 1.7) * 9 + random(k + 90) * 30)
    flap = sin(time * 9 + F32(k)) * 0.8
    sketch.move_to(at, cos(phase) * 0.3)
    for wing in [-1.0, 1.0] {
      elbow = vec2(F32(wing) * 0.9, -0.5 + flap * 0.4)
      sketch.rod(Vec2.zero(), elbow, 0.2, dark)
      sketch.rod(elbow, vec2(F32(wing) * 2.1, flap), 0.14, dark)
    }
  }
}
