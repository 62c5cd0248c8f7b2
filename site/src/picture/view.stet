// The part of the world that a canvas shows. Places in the picture are measured in grains from the
// middle of the lawn, with y running down.
import shading { Camera2d, Vec2, floor, smoothstep, vec2 }
import ../rules/footing
import ../rules/grid { Spot }

// `pixel` is the size of one of the canvas's pixels.
pub data View { camera: Camera2d, pixel: F32 }

// Shows the whole tower and its ground, in a canvas of this many pixels. A narrow one hasn't room
// for both sides, so it looks toward the rig's, which is from -1 to 1.
pub fn View.whole(canvas: Vec2, rig_side: F32) -> View {
  // In an upright window the panels go above the tower, so it needs more sky. style.css changes
  // over at the same shape.
  least_height: F32 = if canvas.x * 8 <= canvas.y * 9 { 310 } else { 212 }
  pixel = max(least_height / canvas.y, 166 / canvas.x)
  size = canvas * pixel
  middle = max(110 - size.x / 2, 0) * rig_side
  top_left = vec2(middle - size.x / 2, 46 - size.y * 0.91)
  View { camera: Camera2d { top_left, size }, pixel }
}

// Shows the few grains around a place, in a square canvas that's this many pixels wide.
pub fn View.close_up(width: F32, center: Vec2) -> View {
  View { camera: Camera2d { top_left: center - 11, size: vec2(22, 22) }, pixel: 22 / width }
}

// The cell at a point of the canvas, which runs from (0, 0) to (1, 1). Below the lawn that's the
// nearest cell, and above it there's none.
pub fn View.spot_at(self, uv: Vec2) -> Spot? {
  at = (@camera.top_left + uv * @camera.size).map(floor)
  if at.y < 0 { return none }
  grid.spot_at(
    (at.x + F32(grid.middle)).to_int_clamped(0, grid.columns - 1),
    (at.y + F32(grid.lawn_row)).to_int_clamped(0, grid.rows - 1),
  )
}

// How much of a pixel a shape covers, given the distance to its edge, which is negative inside it.
pub fn View.cover(self, distance: F32) -> F32 { smoothstep(@pixel * 0.7, @pixel * -0.7, distance) }

pub fn center_of(spot: Spot) -> Vec2 {
  vec2(F32(footing.offset_of(spot.column)), y_of_row(F64(spot.row) + 0.5))
}

pub fn y_of_row(row: F64) -> F32 { F32(row - F64(grid.lawn_row)) }
