// Small things, such as the rig and the trees, are sketched on the CPU from a few simple shapes.
import gpu
import graphics { RenderPass }
import math { tau }
import shading { Quad, Rgb, Rgba, Vec2, direction, saturate, vec2, white }
import ./view { View }

// A box with rounded corners. `axis` points along its width, and `taper` is the share of its width
// that it loses toward the top, or toward the bottom if that's negative.
data Shape { center: Vec2, axis: Vec2, half: Vec2, rounding: F32, taper: F32, color: Rgba }

// The shapes are kept in the order that they were added. Each is stretched across, turned and
// moved as the sketch says at that time, and takes its light and its opacity.
pub type Sketch {
  shapes: List<Shape> = [],
  origin: Vec2 = Vec2.zero(),
  angle: F32 = 0,
  stretch: F32 = 1,
  pub light: Rgb,
  pub opacity: F32 = 1,
}

pub fn Sketch.new(light: Rgb = white) -> Sketch { Sketch { light } }

pub fn Sketch.move_to(edit self, origin: Vec2, angle: F32 = 0, stretch: F32 = 1) {
  (@origin, @angle, @stretch) = (origin, angle, stretch)
}

fn Sketch.place(self, at: Vec2) -> Vec2 {
  @origin + vec2(at.x * @stretch, at.y).rotate(direction(@angle))
}

fn Sketch.paint(self, color: Rgb) -> Rgba { (color * @light).with_alpha(@opacity) }

pub fn Sketch.box(
  edit self,
  center: Vec2,
  size: Vec2,
  color: Rgb,
  rounding: F32 = 0,
  taper: F32 = 0,
) {
  half = vec2(size.x * @stretch.abs(), size.y) / 2
  @shapes.push(Shape {
    center: @place(center),
    axis: direction(@angle),
    half,
    rounding: min(rounding, min(half.x, half.y)),
    taper,
    color: @paint(color),
  })
}

pub fn Sketch.disc(edit self, center: Vec2, radius: F32, color: Rgb) {
  @box(center, vec2(radius, radius) * 2, color, rounding: radius)
}

// A line with round ends.
pub fn Sketch.rod(edit self, from: Vec2, to: Vec2, radius: F32, color: Rgb) {
  (start, end) = (@place(from), @place(to))
  @shapes.push(Shape {
    center: start.mix(end, 0.5),
    axis: (end - start).normalize() else vec2(1, 0),
    half: vec2((end - start).length() / 2 + radius, radius),
    rounding: radius,
    taper: 0,
    color: @paint(color),
  })
}

pub fn Sketch.ring(edit self, center: Vec2, radius: F32, thickness: F32, color: Rgb) {
  turn = F32(tau) / 20
  for k in 0..20 {
    (from, to) = (direction(F32(k) * turn), direction(F32(k + 1) * turn))
    @rod(center + from * radius, center + to * radius, thickness / 2, color)
  }
}

pub fn Sketch.draw(self, edit pass: RenderPass, view: View) {
  pass.draw_quads(
    gpu.Buffer.of(@shapes),
    :alpha,
    shape => Quad {
      center: shape.center,
      across: shape.axis * (shape.half.x + view.pixel),
      down: shape.axis.perpendicular() * (shape.half.y + view.pixel),
    },
    (pixel, shape) => shape.color_at((pixel.uv * 2 - 1) * (shape.half + view.pixel), view),
  )
}

// A shape is a little brighter toward its top, which keeps it from looking flat.
fn Shape.color_at(self, at: Vec2, view: View) -> Rgba {
  up = saturate(0.5 - at.y / (@half.y * 2 + 0.001))
  half_width = @half.x * (1 - max(@taper * up, @taper * (up - 1)))
  corner = at.abs() - vec2(half_width, @half.y) + @rounding
  outside = corner.max(Vec2.zero()).length() + min(max(corner.x, corner.y), 0) - @rounding
  (@color.rgb() * (0.88 + up * 0.24)).with_alpha(@color.a * view.cover(outside))
}
