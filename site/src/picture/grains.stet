// The grains. Each one is drawn once, and slides to its new cell whenever the ground moves it.
import gpu
import graphics { RenderPass }
import math { tau }
import shading {
  Rgb, Rgba, Vec2, direction, exp, noise, random, rgb, saturate, sin, smoothstep, srgb, vec2,
}
import ../rules/grid
import ../rules/ground { Grain, Ground }
import ./rig { Rig }
import ./season { Season }
import ./view { View }

// A grain as it's drawn. It left `from` for `to` at the time `moved_at`. If it's spoil, `to` is a
// place on the rig.
data Speck {
  from: Vec2,
  to: Vec2,
  moved_at: F32 = -99,
  radii: Vec2,
  color: Rgb,
  is_turf: Bool,
  is_spoil: Bool = false,
}

// `slots` gives the place in `specks` for each grain's id. The GPU's copy is only replaced when a
// grain has moved.
pub type Grains {
  specks: List<Speck>,
  slots: List<Int>,
  on_gpu: gpu.Buffer<Speck>,
  pub readonly cavities: List<Vec2> = [],
}

pub fn Grains.new(ground: Ground) -> Grains {
  var specks = List<Speck>(), slots = List.filled(grid.cell_count, 0)
  buried = ground.cells.filter_map(cell => if cell is :grain(grain) { grain } else { none })
  for grain in buried + ground.spoil {
    slots[grain.id] = specks.size
    specks.push(speck_for(grain))
  }

  // Any grain that has already left its first cell did so long ago.
  var grains = Grains { on_gpu: gpu.Buffer.of(specks), specks, slots }
  grains.follow(ground, -99)
  grains
}

// Grains sit a little off center, which hides the grid.
fn place_in_cell(grain: Grain, index: Int) -> Vec2 {
  jitter = vec2(random(grain.id * 4), random(grain.id * 4 + 1)) - 0.5
  view.center_of(grid.spot_of(index)) + jitter * (if grain.soil == :sand { 0.42 } else { 0.2 })
}

// A grain keeps the shade of the layer that it began in, so the layers bend as the ground moves.
fn speck_for(grain: Grain) -> Speck {
  home = place_in_cell(grain, grain.id)
  (luck, size) = (random(grain.id * 4 + 2), random(grain.id * 4 + 3))
  layer = home.y + noise(vec2(home.x * 0.04, 2)) * 5
  band = 0.5 + 0.5 * sin(layer * 1.15 + sin(layer * 0.4) * 2)
  (color, radii) = match grain.soil {
    :sand => (dark_sand.mix(pale_sand, luck * 0.7 + band * 0.3), vec2(0.56, 0.56) + size * 0.14)
    :clay => (dark_clay.mix(pale_clay, luck * 0.45 + band * 0.55), vec2(0.82, 0.62) + size * 0.06)
  }

  Speck { from: home, to: home, radii, color, is_turf: home.y < 1 + size * 1.1 }
}

const dark_sand = srgb(0xd09c50)
const pale_sand = srgb(0xfbe2a0)
const dark_clay = srgb(0x8c4034)
const pale_clay = srgb(0xbc6848)

pub fn Grains.follow(edit self, ground: Ground, time: F32) {
  var has_changed = false
  @cavities.clear()
  for index, cell in ground.cells {
    if cell is :cavity(_) { @cavities.push(view.center_of(grid.spot_of(index))) }
    if cell is :grain(grain) and @send(grain, place_in_cell(grain, index), time) {
      has_changed = true
    }
  }

  // The grains of one bite set off one after another.
  for earlier, grain in ground.spoil {
    if @send(grain, rig.place_in_bucket(earlier), time + F32(earlier % 5) * 0.04) {
      @specks[@slots[grain.id]].is_spoil = true
      has_changed = true
    }
  }

  if has_changed { @on_gpu = gpu.Buffer.of(@specks) }
}

// Returns false if the grain is already there, or on its way.
fn Grains.send(edit self, grain: Grain, to: Vec2, time: F32) -> Bool {
  edit speck = @specks[@slots[grain.id]]
  if speck.to == to { return false }
  speck = Speck { ..speck, from: speck.place_in_ground(time), to, moved_at: time }
  true
}

fn Speck.place_in_ground(self, time: F32) -> Vec2 {
  @from.mix(@to, smoothstep(0, 0.3, time - @moved_at))
}

// Spoil rides up the auger, and is then tossed into its bucket.
fn Speck.place(self, machine: Rig, time: F32) -> Vec2 {
  if not @is_spoil { return @place_in_ground(time) }
  (climb, toss) = (saturate((time - @moved_at) / 0.45), saturate((time - @moved_at - 0.45) / 0.7))
  arc = vec2(0, toss * (toss - 1) * 70)
  @from.mix(machine.place(rig.pivot.mix(@to, toss) + arc), climb)
}

pub fn Grains.draw(
  self,
  edit pass: RenderPass,
  machine: Rig,
  view: View,
  season: Season,
  time: F32,
) {
  // One long run of triangles is much quicker than thousands of quads on a GPU that's emulated.
  pass.draw(
    :triangles,
    @on_gpu.size * 3,
    1,
    :alpha,
    (number, _) => {
      speck = @on_gpu.items()[number / 3]
      offset = direction(F32(number % 3) * F32(tau) / 3) * (1.8 + view.pixel * 2)
      at = speck.place(machine, time) + offset
      (view.camera.project(at), speck.corner(offset, season, time))
    },
    (_, corner, _) => corner.color_at(view),
  )
}

// `offset` is measured from the grain's center.
data Corner { offset: Vec2, radii: Vec2, color: Rgb }

// A grain glints for a moment after it moves, which shows the path by which a cavity closed.
fn Speck.corner(self, offset: Vec2, season: Season, time: F32) -> Corner {
  own = if @is_turf and not @is_spoil { season.grass * season.light(@color.g) } else { @color }
  shade = 0.62 + 0.45 * exp(-max(@to.y, 0) / 26)
  glint = rgb(1, 0.9, 0.65) * (exp(min(@moved_at - time, 0) * 1.3) * 0.5)
  Corner {
    offset,
    radii: if @is_spoil { vec2(0.55, 0.55) } else { @radii },
    color: own * shade + glint,
  }
}

fn Corner.color_at(self, view: View) -> Rgba {
  on_grain = @offset / @radii
  roundness = 1 - (on_grain.x * 0.4 + on_grain.y) * 0.22
  (@color * roundness).with_alpha(view.cover((on_grain.length() - 1) * @radii.y))
}
