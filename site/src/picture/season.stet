// The light and the colors of the time of year. Days pass too quickly to show, so the year takes
// their place: spring is a dawn, summer a noon, autumn a sunset and winter a dusk.
import shading { Rgb, Vec2, mix, modulo, smoothstep, srgb, vec2 }
import ../rules/plots { Plot }

// `dusk`, `snow` and `shedding` run from 0 to 1. The last is how much is falling through the air.
pub data Season {
  zenith: Rgb,
  horizon: Rgb,
  sunlight: Rgb,
  skylight: Rgb,
  grass: Rgb,
  leaves: Rgb,
  sun: Vec2,
  dusk: F32 = 0,
  snow: F32 = 0,
  shedding: F32 = 0,
}

const spring = Season {
  zenith: srgb(0x6f9fd8),
  horizon: srgb(0xffd9c4),
  sunlight: srgb(0xffe2cc),
  skylight: srgb(0x9a9cc0),
  grass: srgb(0x86b452),
  leaves: srgb(0xf2a9c0),
  sun: vec2(-66, -50),
  shedding: 0.25,
}

const summer = Season {
  zenith: srgb(0x2f7fd0),
  horizon: srgb(0xcfeaf2),
  sunlight: srgb(0xfff2d8),
  skylight: srgb(0x9aa4bc),
  grass: srgb(0x6fa83c),
  leaves: srgb(0x5c9638),
  sun: vec2(-62, -124),
}

const autumn = Season {
  zenith: srgb(0x4a62a8),
  horizon: srgb(0xffbc70),
  sunlight: srgb(0xffcc98),
  skylight: srgb(0xa094b0),
  grass: srgb(0x9ca040),
  leaves: srgb(0xe87a28),
  sun: vec2(72, -50),
  shedding: 0.2,
}

const winter = Season {
  zenith: srgb(0x121c48),
  horizon: srgb(0x8a6ea4),
  sunlight: srgb(0x8898cc),
  skylight: srgb(0x6a72a4),
  grass: srgb(0xf0f4ff),
  leaves: srgb(0xd8e0f4),
  sun: vec2(110, 14),
  dusk: 1,
  snow: 1,
  shedding: 1,
}

const floodlight = srgb(0xfff0dc)

// Each tower's work begins this many seasons after the height of spring.
table first_season(plot: Plot) -> F32 {
  :meadow => 1.0
  :harbor => 1.9
  :marsh  => 0.0
}

pub fn Season.after(days: F32, plot: Plot) -> Season {
  seasons = modulo(first_season(plot) + days / 91.25, 4)
  spring
    .toward(summer, seasons)
    .toward(autumn, seasons - 1)
    .toward(winter, seasons - 2)
    .toward(spring, seasons - 3)
}

fn Season.toward(self, next: Season, progress: F32) -> Season {
  t = smoothstep(0.15, 0.85, progress)
  Season {
    zenith: @zenith.mix(next.zenith, t),
    horizon: @horizon.mix(next.horizon, t),
    sunlight: @sunlight.mix(next.sunlight, t),
    skylight: @skylight.mix(next.skylight, t),
    grass: @grass.mix(next.grass, t),
    leaves: @leaves.mix(next.leaves, t),
    sun: @sun.mix(next.sun, t),
    dusk: mix(@dusk, next.dusk, t),
    snow: mix(@snow, next.snow, t),
    shedding: mix(@shedding, next.shedding, t),
  }
}

// The light on a surface, of which `exposure` is how squarely it faces the sun.
pub fn Season.light(self, exposure: F32) -> Rgb { @skylight + @sunlight * (exposure * 0.85) }

// The works are floodlit at dusk, so that the player can always see them.
pub fn Season.work_light(self) -> Rgb { @light(0.85).mix(floodlight, @dusk * 0.75) }
