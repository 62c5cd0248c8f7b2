// The paper under the pendulum's pen. It moves down as the days pass, and once it's full, the whole
// history is squeezed to fit, so nothing ever runs off the end. While a survey stands, the pen
// drops to leave room for it, and then climbs back along its dashed line.
import browser
import graphics { Frame }
import shading { Camera2d, Rgb, Vec2, srgb, vec2 }
import ../rules/calendar { ticks_per_day }
import ../rules/footing { Lean, degree }
import ../rules/tower { falling_lean }
import ../rules/watch { Entry, lean_limit }
import ./pendulum { Pendulum }
import ./sketch { Sketch }
import ./view { View }

const paper = srgb(0xfffcf2)
const ruling = srgb(0xe6dcc6)
const ink = srgb(0x1c3c8c)
const safe_band = srgb(0xb0e6c0)
const danger_band = srgb(0xf6bcac)
const lead = srgb(0x8c96ac)
const sand = srgb(0xf0b428)
const clay = srgb(0xb04830)

// The paper is 100 units wide, and the pen touches it at y = 0.
const units_per_degree: F32 = 5.6
const room_above_pen: F32 = 24
const fewest_ticks = 40 * ticks_per_day

// The line is drawn in at most about this many stretches, however long the history is.
const stretches = 300

// A dash and a gap are each this long, before the dash's ends are rounded.
const dash_length: F32 = 3.5

// The entries and the leans that a survey foretells, with the length of paper that each one takes.
data Chart { entries: [Entry], ahead: [Lean], tick_length: F32 }

fn Chart.fitted(entries: [Entry], ahead: [Lean], height: F32) -> Chart {
  length = height - room_above_pen - 4
  Chart { entries, ahead, tick_length: length / F32(max(entries.size + ahead.size, fewest_ticks)) }
}

pub fn draw(canvas: HTMLCanvasElement, entries: [Entry], ahead: [Lean], bob: Pendulum) {
  frame = Frame.new(canvas)
  pixel = 100 / F32(frame.width)
  size = vec2(100, F32(frame.height) * pixel)
  chart = Chart.fitted(entries, ahead, size.y)
  view = View { camera: Camera2d { top_left: vec2(-50, chart.top()), size }, pixel }

  var sketch = Sketch()
  chart.sketch_ruling(edit sketch, size.y)
  chart.sketch_weights(edit sketch)
  chart.sketch_line(edit sketch)
  chart.sketch_bites(edit sketch)

  // The dashed line starts behind the pen, so that's made faint.
  sketch.opacity = if ahead.is_empty() { 1 } else { 0.45 }
  sketch_pen(edit sketch, bob)
  sketch.opacity = 1
  chart.sketch_survey(edit sketch)
  frame.render_to_screen(paper, (edit pass) => {
    pass.camera = view.camera
    sketch.draw(edit pass, view)
  })
}

fn sketch_pen(edit sketch: Sketch, bob: Pendulum) {
  pen = vec2(bob.angle / F32(footing.radians(degree)) * units_per_degree, 0)
  sketch.rod(pen - vec2(0, 12), vec2(pen.x * 0.93, -room_above_pen), 0.45, pendulum.wire)
  pendulum.sketch_bob(edit sketch, pen, 5)
}

fn x_of(lean: Int) -> F32 { F32(lean) / F32(degree) * units_per_degree }

fn Chart.y_of(self, tick: Int) -> F32 { F32(@entries.size - 1 - tick) * @tick_length }

fn Chart.tick_count(self) -> Int { @entries.size + @ahead.size }

fn Chart.top(self) -> F32 { @y_of(@tick_count() - 1) - room_above_pen }

fn Chart.point(self, tick: Int) -> Vec2 {
  lean = if tick < @entries.size { @entries[tick].lean } else { @ahead[tick - @entries.size] }
  vec2(x_of(lean), @y_of(tick))
}

// There's a line for every second degree, and for every ten days or a multiple that leaves room.
fn Chart.sketch_ruling(self, edit sketch: Sketch, height: F32) {
  middle = @top() + height / 2
  sketch.box(vec2(0, middle), vec2(x_of(lean_limit) * 2, height), safe_band)
  for side in [-1, 1] {
    sketch.box(
      vec2(x_of(side * (falling_lean + degree)), middle),
      vec2(x_of(2 * degree), height),
      danger_band,
    )
    for mark in [2, 4, 6] {
      sketch.box(vec2(x_of(side * mark * degree), middle), vec2(0.4, height), ruling)
    }
  }

  var spacing = 10 * ticks_per_day
  while spacing * 16 < @tick_count() { spacing *= 2 }
  var tick = 0
  while tick < @tick_count() {
    sketch.box(vec2(0, @y_of(tick)), vec2(x_of(falling_lean) * 2, 0.4), ruling)
    tick += spacing
  }
}

// A band down the side that the weights were on, as wide as the stack was high.
fn Chart.sketch_weights(self, edit sketch: Sketch) {
  var since = 0
  for tick, entry in @entries {
    weights = @entries[since].weights
    if entry.weights == weights and tick < @entries.size - 1 { continue }
    if weights != 0 {
      width = F32(weights.abs()) * 1.1
      x = (x_of(falling_lean) - width / 2) * F32(weights.clamp(-1, 1))
      (top, bottom) = (@y_of(tick), @y_of(since))
      sketch.box(vec2(x, (top + bottom) / 2), vec2(width, bottom - top), lead)
    }

    since = tick
  }
}

fn Chart.sketch_line(self, edit sketch: Sketch) {
  var from = @point(0)
  for tick in turning_ticks(@entries) {
    sketch.rod(from, @point(tick), 0.65, ink)
    from = @point(tick)
  }
}

// The dashes are measured back from the survey's end, so they keep still as the days pass.
fn Chart.sketch_survey(self, edit sketch: Sketch) {
  today = @entries.size - 1
  var from = @point(@tick_count() - 1), is_dash = true
  for tick in reverse today..today + @ahead.size {
    to = @point(tick)
    if (to - from).length() < dash_length and tick > today { continue }
    if is_dash { sketch.rod(from, to, 0.75, ink) }
    (from, is_dash) = (to, not is_dash)
  }
}

// The first and last entries, and the two extremes of each stretch between them, in order. So a
// brief swing still shows in a long history.
fn turning_ticks(entries: [Entry]) -> List<Int> {
  require entries.size > 0
  claim result.first() == 0 and result.last() == entries.size - 1
  claim every k in 1..result.size { result[k - 1] <= result[k] }
  claim every tick in 0..entries.size { is_spanned(entries, tick, result) }

  stride = entries.size.ceil_div(stretches)
  var ticks: List<Int> = [0], start = 0
  while start < entries.size {
    invariant every tick in ticks { 0 <= tick <= min(start, entries.size - 1) }
    invariant every tick in 0..min(start, entries.size) { is_spanned(entries, tick, ticks) }

    var least = start, most = start
    for tick in start..min(start + stride, entries.size) {
      invariant start <= least < min(start + stride, entries.size)
        and start <= most < min(start + stride, entries.size)
      invariant every k in start..tick {
        entries[least].lean <= entries[k].lean <= entries[most].lean
      }

      if entries[tick].lean < entries[least].lean { least = tick }
      if entries[tick].lean > entries[most].lean { most = tick }
    }

    ticks.extend([min(least, most), max(least, most)])
    start += stride
  }

  ticks + [entries.size - 1]
}

// Within a 300th of the history from this tick, two of `ticks` lean at least as far left and right.
spec fn is_spanned(entries: [Entry], tick: Int, ticks: [Int]) -> Bool {
  require 0 <= tick < entries.size

  (any left in ticks {
    is_near(entries, left, tick) and entries[left].lean <= entries[tick].lean
  })
    and (any right in ticks {
      is_near(entries, right, tick) and entries[right].lean >= entries[tick].lean
    })
}

spec fn is_near(entries: [Entry], other: Int, tick: Int) -> Bool {
  0 <= other < entries.size and (other - tick).abs() * 300 < entries.size
}

// Clay is what the player has to wait for, so its dots go on top.
fn Chart.sketch_bites(self, edit sketch: Sketch) {
  var in_clay = List<Vec2>()
  for tick, entry in @entries {
    soil = entry.bite else continue
    if soil == :clay {
      in_clay.push(@point(tick))
    } else {
      sketch_dot(edit sketch, @point(tick), sand)
    }
  }

  for at in in_clay { sketch_dot(edit sketch, at, clay) }
}

fn sketch_dot(edit sketch: Sketch, at: Vec2, color: Rgb) {
  sketch.disc(at, 1.75, ink)
  sketch.disc(at, 1.35, color)
}
