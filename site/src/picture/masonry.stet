// The tower: a stepped plinth, a wall of blind arches, six open galleries and a belfry. It's drawn
// as blocks that fit together, each of which shows its own part of the whole.
import gpu
import graphics { RenderPass }
import math { pi }
import shading {
  Quad, Rgb, Rgba, Vec2, clamp, floor, fract, modulo, noise, rgb, saturate, sin, smoothstep, srgb,
  vec2,
}
import ../rules/plots { Plot }
import ./season { Season }
import ./stance { Stance }
import ./view { View }

// These are heights above the slab's underside.
pub const plinth_top: F32 = 11
pub const galleries_start: F32 = 32
pub const belfry_start: F32 = 116
pub const top: F32 = 132

const gallery_height: F32 = 14
const lamplight = rgb(1.5, 0.72, 0.22)

// `home` is the block's center on the tower, and `at` is where it is in the picture.
pub data Block { home: Vec2, size: Vec2, at: Vec2, angle: F32 }

// The plinth comes first. It reaches a little below the slab, to hide the roughness of the bed.
pub fn blocks(stance: Stance) -> List<Block> {
  var blocks: List<Block> = [block(stance, vec2(0, -5.2), vec2(68, 11.6))]
  for course in 0..17 {
    count = if course < 15 { 6 } else { 4 }
    (bottom, height) = (plinth_top + F32(course) * 7, F32(if course == 16 { 9.5 } else { 7.0 }))
    for k in 0..count {
      x = (F32(k) - F32(count - 1) / 2) * 8
      blocks.push(block(stance, vec2(x, -bottom - height / 2), vec2(8, height)))
    }
  }

  blocks
}

fn block(stance: Stance, home: Vec2, size: Vec2) -> Block {
  Block { home, size, at: stance.place(home), angle: stance.angle }
}

data Stone { wall: Rgb, trim: Rgb, stripe: Rgb }

table stone_for(plot: Plot) -> Stone {
  :meadow => Stone { wall: srgb(0xe6dac4), trim: srgb(0xf6efe0), stripe: srgb(0x9ea6a8) }
  :harbor => Stone { wall: srgb(0xc0644a), trim: srgb(0xf2e2c8), stripe: srgb(0xe8cfa8) }
  :marsh  => Stone { wall: srgb(0xe2b878), trim: srgb(0xf4e4bc), stripe: srgb(0x2a8c94) }
}

// All that the shader needs to color a point of the tower.
data Mason { stone: Stone, view: View, season: Season }

pub fn draw(edit pass: RenderPass, pieces: [Block], plot: Plot, view: View, season: Season) {
  mason = Mason { stone: stone_for(plot), view, season }

  // The blocks overlap by a hair, so that rounding leaves no cracks between them.
  pass.draw_quads(
    gpu.Buffer.of(pieces),
    :alpha,
    piece => Quad.rectangle(piece.at, piece.size + 0.02, piece.angle),
    (pixel, piece) => {
      at = piece.home + (pixel.uv - 0.5) * (piece.size + 0.02)
      if -at.y < plinth_top { mason.plinth(at.x, -at.y) } else { mason.shaft(at.x, -at.y) }
    },
  )
}

// `across` runs from -1 to 1 over the width of something round.
fn Mason.light(self, across: F32) -> Rgb {
  sunward = clamp(@season.sun.x / 95, -0.8, 0.8)
  facing = across * sunward + saturate(1 - across * across).sqrt() * (1 - sunward * sunward).sqrt()
  @season.light(saturate(facing).powi(2)) + lamplight * (@season.dusk * 0.07)
}

// The slab is rough rubble, and three steps of dressed stone stand on it.
fn Mason.plinth(self, x: F32, height: F32) -> Rgba {
  step = max(floor((height - 5) / 1.5), 0)
  half_width = 32.7 - step * 2.6
  courses = vec2(x / 5.4 + floor(height / 2.17) * 0.43, height / 2.17)
  rubble = @stone.trim.mix(@stone.wall, 0.6) * (0.5 * @coursed(courses, 5.4, 2.17, 0.45))
  tread = @stone.trim * (0.62 + fract((height - 5) / 1.5) * 0.36)
  color = (if step == 0 { rubble } else { tread }) * @light(x / half_width * 0.8)
  color.with_alpha(@view.cover(max(x.abs() - half_width, -0.3 - height)))
}

// The shade of stones that are laid in courses, with `joint` as the darkness of the lines between.
fn Mason.coursed(self, at: Vec2, length: F32, height: F32, joint: F32) -> F32 {
  from_joint =
    min((0.5 - (fract(at.x) - 0.5).abs()) * length, (0.5 - (fract(at.y) - 0.5).abs()) * height)
  (0.86 + noise(at.map(floor) * 7.3) * 0.2) * (1 - @view.cover(from_joint - 0.09) * joint)
}

// One ring of arches. Behind them is a wall of radius `core`, and `bays` of them face the viewer.
data Story { bottom: F32, height: F32, radius: F32, core: F32, bays: F32, pier: F32 }

fn story_at(height: F32) -> Story {
  if height < galleries_start {
    Story { bottom: plinth_top, height: 21, radius: 22, core: 22, bays: 7, pier: 0.8 }
  } else if height < belfry_start {
    bottom = height - modulo(height - galleries_start, gallery_height)
    Story { bottom, height: gallery_height, radius: 21.5, core: 17.5, bays: 11, pier: 0.55 }
  } else {
    Story { bottom: belfry_start, height: 16, radius: 14.6, core: 14.5, bays: 5, pier: 1.7 }
  }
}

// Each story changes to the next behind the cornice between them.
fn Mason.shaft(self, x: F32, height: F32) -> Rgba {
  wall = @arcade(story_at(height + 0.8), x, height)
  cornice = @cornice(story_at(height - 4), x, height)
  wall_alpha = if height < top - 0.8 { wall.a } else { 0 }
  alpha = max(wall_alpha, cornice.a)
  wall.rgb().mix(cornice.rgb(), cornice.a / max(alpha, 0.001)).with_alpha(alpha)
}

fn Mason.cornice(self, story: Story, x: F32, height: F32) -> Rgba {
  from_top = story.bottom + story.height - height
  radius = story.radius + 1.3 - smoothstep(0.7, 1.7, from_top)
  molding = @stone.trim * (1.04 - smoothstep(0.6, 1.3, from_top) * 0.5)
  outside = max(x.abs() - radius, (from_top - 0.85).abs() - 0.85)
  (molding * @light(x / radius)).with_alpha(@view.cover(outside))
}

// The arches go round a cylinder, so they crowd together toward its edges.
fn Mason.arcade(self, story: Story, x: F32, height: F32) -> Rgba {
  across = clamp(x / story.radius, -0.999, 0.999)
  round = across.asin() * story.radius
  bay = pi * story.radius / story.bays
  half_span = bay / 2 - story.pier
  in_bay = (fract(round / bay + 0.5) - 0.5) * bay
  above_spring = height - (story.bottom + story.height - 3.4 - half_span)
  from_arch = vec2(in_bay, max(above_spring, 0)).length() - half_span
  capital =
    smoothstep(0.75, 0.45, (above_spring + 0.4).abs()) + smoothstep(1, 0.6, height - story.bottom)
  opening = @view.cover((from_arch + capital * 0.3) * (1 - across * across).sqrt())
    * @view.cover(x.abs() + 0.9 - story.radius)

  is_spandrel = @view.cover(0.65 - from_arch) * saturate(above_spring)
  face = @stone.trim.mix(@stone.wall.mix(@stone.stripe, 0.6), is_spandrel)
    * (0.9 + noise(vec2(round, height * 0.3)) * 0.12) * @light(across)
  behind = @behind_arches(story, vec2(x, height), round, from_arch)
  color = face.mix(behind.rgb(), opening * behind.a)
  color.with_alpha((1 - opening * (1 - behind.a)) * @view.cover(x.abs() - story.radius))
}

// The inner wall is in the arches' shadow by day, and lit by lamps at dusk. Past its edge, the sky
// shows through.
fn Mason.behind_arches(self, story: Story, at: Vec2, round: F32, from_arch: F32) -> Rgba {
  up = (at.y - story.bottom) / story.height
  courses = vec2(round / 4 + floor(at.y / 1.75) * 0.5, at.y / 1.75)
  is_stripe = modulo(floor(courses.y), 4) == 0
  stone = @stone.wall.mix(@stone.stripe, if is_stripe { 0.7 } else { 0 })
    * @coursed(courses, 4, 1.75, 0.2)
  is_blind = story.core == story.radius
  exposure = if is_blind {
    0.4 + smoothstep(0, -1.6, from_arch) * 0.42
  } else {
    0.42 - smoothstep(0.05, 0.6, up) * 0.3
  }

  lamps = lamplight
    * (@season.dusk * (1 - up) * (if is_blind { 0.25 } else { 0.9 + sin(story.bottom) * 0.2 }))
  (stone * (@light(at.x / story.core) * exposure + lamps)).with_alpha(
    @view.cover(at.x.abs() - story.core)
  )
}
