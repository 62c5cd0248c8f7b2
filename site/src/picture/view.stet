// The part of the world that a canvas shows. Places in the picture are measured in grains from the
// middle of the lawn, with y running down.
import shading { Camera2d, Vec2, smoothstep, vec2 }
import ../rules/footing
import ../rules/grid { Spot }

// `pixel` is the size of one of the canvas's pixels.
pub data View { camera: Camera2d, pixel: F32 }

// Shows the whole tower and its ground, in a canvas of this many pixels.
pub fn View.whole(canvas: Vec2) -> View {
  pixel = max(212 / canvas.y, 170 / canvas.x)
  size = canvas * pixel
  View { camera: Camera2d { top_left: vec2(size.x * -0.5, 46 - size.y * 0.91), size }, pixel }
}

// How much of a pixel a shape covers, given the distance to its edge, which is negative inside it.
pub fn View.cover(self, distance: F32) -> F32 { smoothstep(@pixel * 0.7, @pixel * -0.7, distance) }

pub fn center_of(spot: Spot) -> Vec2 {
  vec2(F32(footing.offset_of(spot.column)), y_of_row(F64(spot.row) + 0.5))
}

pub fn y_of_row(row: F64) -> F32 { F32(row - F64(grid.lawn_row)) }
