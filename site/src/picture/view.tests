import ../rules/plots { Plot }
import ../rules/tower { Tower, falling_lean }
import ./masonry
import ./stance { Stance }

// The middle of each grain that's in the drill's range.
pub fn grains_in_range(plot: Plot) -> List<Vec2> {
  ground = plot.ground()
  var grains = List<Vec2>()
  for column in 62..146 {
    for row in 0..grid.rows {
      if ground.at(Spot { column, row }).is_grain() { grains.push(center_of(Spot { column, row })) }
    }
  }

  grains
}

// The corners of all that a player has to see: those grains, and the tower's blocks and its flag,
// at any lean that it can stand.
pub fn places_to_see(plot: Plot) -> List<Vec2> {
  corners = [vec2(-0.5, -0.5), vec2(0.5, -0.5), vec2(-0.5, 0.5), vec2(0.5, 0.5)]
  var places = grains_in_range(plot).flat_map(grain => corners.map(corner => grain + corner))
  first = Stance.of(Tower(plot.ground(), plot.softness))
  for lean in [-falling_lean, 0, falling_lean] {
    stance = Stance { ..first, angle: F32(footing.radians(lean)) }
    places.extend([stance.place(vec2(0, -145.3)), stance.place(vec2(12, -143))])
    for block in masonry.blocks(stance) {
      places.extend(corners.map(corner => stance.place(block.home + block.size * corner)))
    }
  }

  places
}

// Where a place is on the canvas, in pixels.
pub fn pixel_in(shown: View, place: Vec2) -> (F64, F64) {
  at = (place - shown.camera.top_left) / shown.pixel
  (F64(at.x), F64(at.y))
}
