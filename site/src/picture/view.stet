// The part of the world that a canvas shows. Places in the picture are measured in grains from the
// middle of the lawn, with y running down.
import shading { Camera2d, Vec2, floor, smoothstep, vec2 }
import ../rules/drill
import ../rules/footing
import ../rules/grid { Spot }

// `pixel` is the size of one of the canvas's pixels.
pub data View { camera: Camera2d, pixel: F32 }

// A rectangle, by its top left and bottom right corners.
pub data Area { from: Vec2, to: Vec2 }

fn Area.overlaps(self, other: Area) -> Bool {
  @from.x < other.to.x and other.from.x < @to.x and @from.y < other.to.y and other.from.y < @to.y
}

// The window's size and the panels that cover it, in CSS pixels. The logbook is at its top left,
// the recorder at its top right, and the toolbar at its foot.
pub data Layout { window: Vec2, logbook: Area, recorder: Area, toolbar: Area }

// No panel may hide the tower, with its flag and at any lean that it can stand, or the drill's
// range, down to the rock. The stage is both of those, with a margin.
const tower_area = Area { from: vec2(-40, -140), to: vec2(40, 0) }
const drill_area = Area { from: vec2(-F32(drill.reach), 0), to: vec2(F32(drill.reach), 45) }
const stage = Area { from: vec2(-43, -142), to: vec2(43, 46) }

// Shows the whole tower and its ground, clear of the panels. A narrow window hasn't room for both
// sides, so it looks toward the rig's, which is from -1 to 1.
pub fn View.whole(layout: Layout, rig_side: F32) -> View {
  Layout { window, logbook, recorder, toolbar } = layout

  // In an upright window the panels go above the tower, so it needs more sky. style.css changes
  // over at the same shape.
  least_height: F32 = if window.x * 8 <= window.y * 9 { 310 } else { 212 }
  pixel = max(least_height / window.y, 166 / window.x)
  usual = View.scaled(window, pixel, rig_side)

  // This looks toward both sides, so that the picture doesn't jump as the rig drives round.
  if [F32(-1), F32(1)].all(side => View.scaled(window, pixel, side).is_clear_in(layout)) {
    return usual
  }

  // The stage goes below the top two panels or between them, whichever shrinks it less.
  foot = toolbar.from.y
  below = Area { from: vec2(0, max(logbook.to.y, recorder.to.y)), to: vec2(window.x, foot) }
  between = Area { from: vec2(logbook.to.x, 0), to: vec2(recorder.from.x, foot) }
  room = if usual.zoom_to_fit(below) >= usual.zoom_to_fit(between) { below } else { between }
  zoom = usual.zoom_to_fit(room)

  // In a window that's smaller than any phone, the panels may leave no room worth having.
  if zoom < 0.5 { return usual }
  View.scaled(window, pixel / zoom, rig_side).slid_into(room)
}

fn View.scaled(window: Vec2, pixel: F32, rig_side: F32) -> View {
  size = window * pixel
  middle = max(110 - size.x / 2, 0) * rig_side
  top_left = vec2(middle - size.x / 2, 46 - size.y * 0.91)
  View { camera: Camera2d { top_left, size }, pixel }
}

fn View.is_clear_in(self, layout: Layout) -> Bool {
  corner = @camera.top_left
  [layout.logbook, layout.recorder, layout.toolbar].all(panel => {
    hidden = Area { from: corner + panel.from * @pixel, to: corner + panel.to * @pixel }
    not hidden.overlaps(tower_area) and not hidden.overlaps(drill_area)
  })
}

// How much of its size the picture can keep, if the stage is to fit in this part of the window.
fn View.zoom_to_fit(self, room: Area) -> F32 {
  fit = (room.to - room.from) * @pixel / (stage.to - stage.from)
  min(min(fit.x, fit.y), 1)
}

// Moves the picture no further than it takes to bring the stage into this part of the window.
fn View.slid_into(self, room: Area) -> View {
  top_left = @camera.top_left.max(stage.to - room.to * @pixel).min(stage.from - room.from * @pixel)
  View { ..self, camera: Camera2d { ..@camera, top_left } }
}

// The same view, on a canvas that has this many of its own pixels to each of the window's.
pub fn View.sharpened(self, pixel_ratio: F32) -> View {
  View { ..self, pixel: @pixel / pixel_ratio }
}

// Shows the few grains around a place, in a square canvas that's this many pixels wide.
pub fn View.close_up(width: F32, center: Vec2) -> View {
  View { camera: Camera2d { top_left: center - 11, size: vec2(22, 22) }, pixel: 22 / width }
}

// The cell at a point of the canvas, which runs from (0, 0) to (1, 1). Below the lawn that's the
// nearest cell, and above it there's none.
pub fn View.spot_at(self, uv: Vec2) -> Spot? {
  at = (@camera.top_left + uv * @camera.size).map(floor)
  if at.y < 0 { return none }
  grid.spot_at(
    (at.x + F32(grid.middle)).to_int_clamped(0, grid.columns - 1),
    (at.y + F32(grid.lawn_row)).to_int_clamped(0, grid.rows - 1),
  )
}

// How much of a pixel a shape covers, given the distance to its edge, which is negative inside it.
pub fn View.cover(self, distance: F32) -> F32 { smoothstep(@pixel * 0.7, @pixel * -0.7, distance) }

pub fn center_of(spot: Spot) -> Vec2 {
  vec2(F32(footing.offset_of(spot.column)), y_of_row(F64(spot.row) + 0.5))
}

pub fn y_of_row(row: F64) -> F32 { F32(row - F64(grid.lawn_row)) }
