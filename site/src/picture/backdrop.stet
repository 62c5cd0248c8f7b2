// Everything behind the grains: the sky, the hills, the lawn and the rock.
import shading { Rgb, Vec2, exp, floor, noise, rgb, saturate, sin, smoothstep, srgb, vec2, white }
import ../rules/plots { Plot }
import ./season { Season }
import ./view { View }

// The far edge of the lawn.
pub const horizon: F32 = -9

const highest_hill: F32 = -60

const slate = srgb(0x3c4456)
const packed_earth = srgb(0x4a3020)

// `sea` and `pools` are 1 where the plot has them, and otherwise 0.
pub data Country { sea: F32 = 0, pools: F32 = 0, seed: F32 }

pub table country_of(plot: Plot) -> Country {
  :meadow => Country { seed: 0 }
  :harbor => Country { sea: 1, seed: 4.4 }
  :marsh  => Country { pools: 1, seed: 9.1 }
}

pub fn color_at(at: Vec2, country: Country, view: View, season: Season, time: F32) -> Rgb {
  if at.y > 0 { return underground(at, view, season) }
  if at.y > horizon { return lawn(at, season) }

  var color = sky(at, season, time)
  if at.y < highest_hill { return color }
  for range in 0..3 {
    color = with_hills(color, at, F32(range), country, view, season)
  }

  pools = smoothstep(0.5, 0.54, noise(at * vec2(0.035, 0.7))) * view.cover(horizon - 7 - at.y)
  wetness = country.sea * view.cover(horizon - 15 - at.y) + country.pools * pools
  color.mix(water(at, season, time), wetness)
}

// Ripples reflect the sky, and glitter below the sun.
fn water(at: Vec2, season: Season, time: F32) -> Rgb {
  ripples = noise(vec2(at.x * 0.2 + time * 0.4, at.y * 1.9))
    * noise(vec2(at.x * 0.3 - time * 0.5, at.y * 2.3))
  glitter = smoothstep(0.25, 0.5, ripples) * exp(-((at.x - season.sun.x) / 14).powi(2))
  season.zenith.mix(season.horizon, 0.08 + ripples * 0.3 + smoothstep(-16, -26, at.y) * 0.2) * 0.85
    + season.sunlight * (glitter * (1 - season.dusk))
}

fn sky(at: Vec2, season: Season, time: F32) -> Rgb {
  from_sun = (at - season.sun).length()
  glow = exp(-from_sun / 38) * 0.32 + exp(-from_sun / 9) * 0.6 + smoothstep(5.6, 5, from_sun) * 0.6
  clear = season.zenith
      .mix(season.horizon, saturate(exp((at.y + 22) / 42)))
      .mix(season.sunlight * 1.1, glow * (1 - season.dusk))
    + white * (starlight(at, time) * season.dusk)

  // A cloud is lit where there's less of it a little way toward the sun.
  cloud = cloud_depth(at, time)
  sunward = cloud_depth(at + (season.sun - at).normalize_or_zero() * 4, time)
  wisps = noise(vec2(at.x - time * 0.8, at.y * 1.5) * 0.13) * 0.06
    + noise(vec2(at.x - time, at.y * 1.4) * 0.33) * 0.022
  lit = (season.horizon * 0.5 + season.zenith * 0.32) + season.sunlight * (
    smoothstep(-0.09, 0.09, cloud - sunward + wisps * 0.5 - 0.02) * (0.55 - season.dusk * 0.4)
  )
  clear.mix(lit, smoothstep(0.6, 0.635, cloud + wisps) * 0.85)
}

fn cloud_depth(at: Vec2, time: F32) -> F32 {
  drifted = vec2(at.x - time * 1.1, at.y * 3) * 0.016
  (noise(drifted) * 0.62 + noise(drifted * vec2(2.9, 2) + 7) * 0.28) * smoothstep(-10, -65, at.y)
}

fn starlight(at: Vec2, time: F32) -> F32 {
  cell = (at / 7).map(floor)
  luck = scatter(cell)
  from_star = (at - (cell + 0.2 + luck * 0.6) * 7).length()
  twinkle = 0.7 + 0.3 * sin(time * 2 + luck.x * 40)
  smoothstep(0.5, 0.1, from_star) * (luck.x * luck.y).powi(2) * twinkle * smoothstep(-35, -90, at.y)
}

// The ranges are numbered from the farthest, which is the highest and the haziest.
fn with_hills(
  behind: Rgb,
  at: Vec2,
  range: F32,
  country: Country,
  view: View,
  season: Season,
) -> Rgb {
  x = at.x * (0.014 + range * 0.004) + range * 13 + country.seed
  swell = noise(vec2(x, 1))
    + noise(vec2(x * 3.1, 5)) * (0.36 - range * 0.12)
    + noise(vec2(x * 11, 9)) * (0.07 - range * 0.025)
  ridge = horizon - (14 - range * 6) - swell * (24 - range * 7.5) * (1 - country.pools * 0.45)
  fields = smoothstep(0.4, 0.6, noise(vec2(at.x * 0.05 + range * 9, (at.y - ridge) * 0.45)))
  land = season.grass * season.light(0.3 + fields * 0.1 * range)
  haze = season.horizon.mix(season.zenith, 0.45 - smoothstep(0, 22, at.y - ridge) * 0.35)
  behind.mix(land.mix(haze, 0.84 - range * 0.3), view.cover(ridge - at.y))
}

// The mower's stripes run away toward the horizon.
fn lawn(at: Vec2, season: Season) -> Rgb {
  stripes = smoothstep(-0.3, 0.3, sin(at.x * 5 / (at.y + 24)))
  grass = season.grass * season.light(0.55 + stripes * 0.14 + noise(at * vec2(0.5, 2)) * 0.1)
  grass.mix(season.horizon, smoothstep(0, horizon, at.y) * 0.1)
}

// The ground is a cutaway, so it keeps its colors in any season.
fn underground(at: Vec2, view: View, season: Season) -> Rgb {
  into_rock = at.y - max(plots.bedrock_depth(at.x), -9)
  stone = rock(at) * (0.45 + smoothstep(0, 3, into_rock) * 0.55) * (0.25 + exp(-at.y / 34))
  turf = view.cover(at.y - 1.3 - noise(vec2(at.x, 0)) * 0.9) * smoothstep(80, 100, at.x.abs())
  stone.mix(packed_earth, view.cover(into_rock)).mix(season.grass * season.light(0.2), turf)
}

// The rock is cracked into blocks, each of which is the area nearest to a scattered point.
fn rock(at: Vec2) -> Rgb {
  place = vec2(at.x / 13, at.y / 6.5) + noise(at * 0.25) * 0.14
  var nearest: F32 = 9, second: F32 = 9, tone: F32 = 0
  for k in 0..9 {
    cell = place.map(floor) + vec2(F32(k % 3 - 1), F32(k / 3 - 1))
    luck = scatter(cell)
    offset = place - cell - luck
    second = min(second, max(nearest, offset.length()))
    if offset.length() < nearest {
      (nearest, tone) = (offset.length(), luck.x * 0.5 - offset.y * 0.45)
    }
  }

  mortar = 0.4 + smoothstep(0.01, 0.08, second - nearest) * 0.6
  slate * rgb(1 + tone * 0.3, 1, 1) * ((0.8 + tone + noise(at * 1.3) * 0.2) * mortar)
}

// Two numbers from 0 to 1, which are always the same for one cell of a lattice.
fn scatter(cell: Vec2) -> Vec2 { vec2(noise(cell), noise(cell + vec2(517, 311))) }
