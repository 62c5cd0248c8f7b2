// The buildings and trees along the far edge of the lawn, and each plot's landmark.
import math { pi }
import shading { Rgb, Vec2, modulo, random, rgb, sin, srgb, vec2, white }
import ../rules/plots { Plot }
import ./backdrop { horizon }
import ./season { Season }
import ./sketch { Sketch }

const plaster: [Rgb; _] = [srgb(0xf0d8a8), srgb(0xe8b488), srgb(0xf4e8d4), srgb(0xd89078)]
const tile = srgb(0xb85c3c)
const marble = srgb(0xf2eadc)
const bark = srgb(0x4c3828)
const cypress = srgb(0x2c5434)
const unlit = srgb(0x5c5c70)
const lit = rgb(6, 2.8, 0.5)

// The colors of the far things, which the air makes paler than they are.
data Town { season: Season, time: F32 }

fn Town.hazed(self, color: Rgb) -> Rgb { color.mix(@season.horizon, 0.14) }

fn Town.roof(self) -> Rgb { @hazed(tile.mix(white, @season.snow)) }

pub fn sketch(edit sketch: Sketch, plot: Plot, season: Season, time: F32) {
  town = Town { season, time }
  match plot {
    :meadow => town.cathedral(edit sketch, 104)
    :harbor => town.boats(edit sketch)
    :marsh => town.windmill(edit sketch, 92)
  }

  // The middle is left open, so that nothing competes with the tower and the rig.
  for k in 0..22 {
    seed = Int(plot) * 1000 + k * 10
    x = (136 + F32(k / 2) * 13 + random(seed) * 5) * F32(k % 2 * 2 - 1)
    if plot != :marsh or k % 5 == 0 { town.house(edit sketch, x, seed) }
  }

  for k in 0..26 {
    seed = Int(plot) * 1000 + k * 10 + 500
    x = (116 + F32(k / 2) * 13 + random(seed) * 9) * F32(k % 2 * 2 - 1)
    town.tree(edit sketch, x, seed)
  }
}

fn Town.house(self, edit sketch: Sketch, x: F32, seed: Int) {
  (width, floors) = (10 + random(seed + 1) * 4, 2 + (random(seed + 2) * 2.6).to_int_clamped())
  height = F32(floors) * 4 + 1
  sketch.move_to(vec2(x, horizon + 0.5))
  sketch.box(vec2(0, -height / 2), vec2(width, height), @hazed(plaster[(seed / 20).floor_mod(4)]))
  sketch.box(vec2(0, -height - 1.4), vec2(width + 1.6, 3), @roof(), taper: 0.45)
  for k in 0..floors * 3 {
    at = vec2(F32(k % 3 - 1) * width * 0.28, -2.6 - F32(k / 3) * 4)
    glow = if random(seed * 16 + k) < 0.6 { @season.dusk } else { 0 }
    sketch.box(at, vec2(1.2, 1.9), @hazed(unlit).mix(lit, glow), rounding: 0.3)
  }
}

fn Town.tree(self, edit sketch: Sketch, x: F32, seed: Int) {
  sway = sin(@time * 1.1 + x) * 0.02
  size = 0.8 + random(seed + 1) * 0.5
  sketch.move_to(vec2(x, horizon + 2 + random(seed + 2) * 3), sway)
  sketch.box(vec2(0, -4 * size), vec2(1.4, 8) * size, bark, taper: 0.4)
  if random(seed + 3) < 0.35 {
    sketch.box(vec2(0, -13 * size), vec2(6, 23) * size, cypress, rounding: 2.4 * size, taper: 0.95)
    return
  }

  // The lower clumps of leaves are in the shade of the upper ones.
  for clump in 0..14 {
    height = F32(clump) / 14
    at = vec2((random(seed * 16 + clump) - 0.5) * 11 * (1 - height * height * 0.8), -8 - height * 7)
    sketch.disc(at * size, (3.2 - height * 0.9) * size, @season.leaves * (0.42 + height * 0.65))
  }
}

fn Town.cathedral(self, edit sketch: Sketch, x: F32) {
  wall = @hazed(marble)
  sketch.move_to(vec2(x, horizon + 0.5))
  sketch.box(vec2(4, -38), vec2(2, 6), wall, rounding: 0.9)
  sketch.box(vec2(4, -27), vec2(17, 19), @roof(), rounding: 8.5)
  sketch.box(vec2(4, -22.5), vec2(18, 8), wall)
  sketch.box(vec2(0, -13), vec2(42, 10), wall * 0.88)
  sketch.box(vec2(0, -19), vec2(44, 2.6), @roof(), taper: 0.1)
  sketch.box(vec2(0, -5), vec2(54, 10), wall)
  sketch.box(vec2(0, -10.4), vec2(56, 2), @roof(), taper: 0.12)
  window = @hazed(unlit).mix(lit, @season.dusk)
  for k in -5..=5 {
    sketch.box(vec2(F32(k) * 4.6, -4.4), vec2(1.7, 5), window, rounding: 0.85)
  }

  for k in -4..=4 {
    sketch.box(vec2(F32(k) * 4.2, -14.6), vec2(1.2, 3), window, rounding: 0.6)
  }

  for k in -1..=1 { sketch.disc(vec2(4 + F32(k) * 5, -23.2), 1, window) }
}

fn Town.boats(self, edit sketch: Sketch) {
  for k in 0..7 {
    size = 0.45 + F32(k) * 0.1
    x = modulo(random(k) * 440 + @time * size * 1.3, 440) - 220
    sketch.move_to(vec2(x, horizon - 13 + F32(k) * 1.5), sin(@time * 1.6 + F32(k)) * 0.06)
    sketch.box(vec2(0, -7.4) * size, vec2(9, 11) * size, marble, taper: 1)
    sketch.box(vec2(0, -7) * size, vec2(0.4, 13) * size, bark)
    sketch.box(vec2(0, -0.4) * size, vec2(12, 2) * size, bark, taper: -0.3)
  }
}

fn Town.windmill(self, edit sketch: Sketch, x: F32) {
  sketch.move_to(vec2(x, horizon + 0.5))
  sketch.disc(vec2(0, -24), 4, @roof())
  sketch.box(vec2(0, -12), vec2(14, 24), @hazed(marble), taper: 0.42)
  sketch.box(vec2(0, -2.5), vec2(3, 5), @hazed(unlit).mix(lit, @season.dusk), rounding: 1)
  for sail in 0..4 {
    sketch.move_to(vec2(x, horizon - 23), @time * 0.5 + F32(sail) * F32(pi) / 2)
    sketch.box(vec2(1.8, -11), vec2(3.6, 14), @hazed(plaster[1]))
    sketch.rod(Vec2.zero(), vec2(0, -18.4), 0.35, @hazed(bark))
  }
}
