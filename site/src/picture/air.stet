// What drifts in the air: petals, leaves and snow in their seasons, and fireworks for a safe tower.
import math { tau }
import shading {
  Rgb, Vec2, direction, exp, fract, modulo, random, saturate, sin, srgb, vec2, white,
}
import ./season { Season }
import ./sketch { Sketch }

const sparks: [Rgb; _] = [
  srgb(0xffd040), srgb(0xff5c6c), srgb(0x58f0a0), srgb(0xffffff), srgb(0xff8cf0),
]

const most_flakes = 260

// Each flake falls to the lawn, and then starts again from far above.
pub fn sketch_flakes(edit sketch: Sketch, season: Season, time: F32) {
  sketch.move_to(Vec2.zero())
  for k in 0..most_flakes {
    sketch.opacity = saturate((season.shedding - F32(k) / most_flakes) * 20)
    if sketch.opacity == 0 { break }
    size = 0.3 + random(k) * 0.35
    y = modulo(random(k + 1000) * 200 + time * size * 16, 200) - 202
    x = modulo(random(k + 2000) * 440 + time * 4 + sin(time + F32(k)) * 3, 440) - 220
    flutter = direction(time * 2 + F32(k)) * (size * (1 - season.snow))
    sketch.rod(
      vec2(x, y) - flutter,
      vec2(x, y) + flutter,
      size,
      season.leaves.mix(white, season.snow),
    )
  }

  sketch.opacity = 1
}

// Several rockets take turns, and each bursts somewhere new every time.
pub fn sketch_fireworks(edit sketch: Sketch, joy: F32, time: F32) {
  if joy == 0 { return }
  for rocket in 0..6 {
    turns = time / 3.2 + F32(rocket) / 6
    seed = turns.to_int_clamped() * 6 + rocket
    center = vec2((38 + random(seed) * 42) * F32(rocket % 2 * 2 - 1), -68 - random(seed + 7) * 55)
    sketch.move_to(center)
    sketch_burst(edit sketch, fract(turns), sparks[seed % sparks.size], joy)
  }

  sketch.opacity = 1
}

// `age` runs from 0 to 1.
fn sketch_burst(edit sketch: Sketch, age: F32, color: Rgb, strength: F32) {
  sketch.opacity = saturate((1 - age) * 2.2) * strength
  for k in 0..54 {
    outward = direction(F32(k) * F32(tau) / 54) * (22 - F32(k % 3) * 6)
    (head, tail) = (spark_at(outward, age), spark_at(outward, age * 0.62))
    sketch.rod(tail, head, 0.16, color)
    sketch.disc(head, 0.5, color.mix(white, 0.3))
  }
}

fn spark_at(outward: Vec2, age: F32) -> Vec2 {
  outward * (1 - exp(age * -5)) + vec2(0, age * age * 9)
}
