import ../rules/plots { Plot }
import ../rules/tower { Tower, falling_lean }
import ./masonry
import ./stance { Stance }

// The middle of each grain that's in the drill's range.
pub fn grains_in_range(plot: Plot) -> List<Vec2> {
  ground = plot.ground()
  var grains = List<Vec2>()
  for column in 62..146 {
    for row in 0..grid.rows {
      if ground.at(Spot { column, row }).is_grain() { grains.push(center_of(Spot { column, row })) }
    }
  }

  grains
}

// The corners of all that a player has to see: those grains, and the tower's blocks and its flag,
// at any lean that it can stand.
pub fn places_to_see(plot: Plot) -> List<Vec2> {
  corners = [vec2(-0.5, -0.5), vec2(0.5, -0.5), vec2(-0.5, 0.5), vec2(0.5, 0.5)]
  var places = grains_in_range(plot).flat_map(grain => corners.map(corner => grain + corner))
  first = Stance.of(Tower(plot.ground(), plot.softness))
  for lean in [-falling_lean, 0, falling_lean] {
    stance = Stance { ..first, angle: F32(footing.radians(lean)) }
    places.extend([stance.place(vec2(0, -145.3)), stance.place(vec2(12, -143))])
    for block in masonry.blocks(stance) {
      places.extend(corners.map(corner => stance.place(block.home + block.size * corner)))
    }
  }

  places
}

// Where a place is on the canvas, in pixels.
pub fn pixel_in(shown: View, place: Vec2) -> (F64, F64) {
  at = (place - shown.camera.top_left) / shown.pixel
  (F64(at.x), F64(at.y))
}

type Long = Int where 568 <= it <= 2560
type Short = Int where 320 <= it <= 2560

// Other fonts make the panels taller. This is how much, in pixels.
type Growth = Int where 0 <= it <= 30

// These panels are about the size of a phone's.
fn layout_of(window: Vec2, growth: [Growth; 3]) -> Layout {
  Layout {
    window,
    logbook: Area { from: vec2(7, 7), to: vec2(210, 200 + F32(growth[0])) },
    recorder: Area {
      from: vec2(max(window.x - 160, 215), 7),
      to: vec2(window.x - 7, 205 + F32(growth[1])),
    },
    toolbar: Area { from: vec2(7, window.y - 44 - F32(growth[2])), to: window - 7 },
  }
}

const places_on_marsh = places_to_see(:marsh)

test "whatever the window and its panels, all that has to be seen is in view" (
  long: Long,
  short: Short,
  is_upright: Bool,
  growth: [Growth; 3],
  rig_side: i8,
) {
  window = if is_upright { vec2(F32(short), F32(long)) } else { vec2(F32(long), F32(short)) }
  layout = layout_of(window, growth)
  shown = View.whole(layout, F32(rig_side) / 128)
  for place in places_on_marsh {
    at = (place - shown.camera.top_left) / shown.camera.size * window
    expect 0 < at.x < window.x and 0 < at.y < window.y
    for panel in [layout.logbook, layout.recorder, layout.toolbar] {
      expect not (panel.from.x < at.x < panel.to.x and panel.from.y < at.y < panel.to.y)
    }
  }
}

test "a window that the panels fill still shows the picture at its usual size" {
  (window, grains_high) = each((vec2(300, 240), F32(212)), (vec2(300, 300), F32(310)))
  expect View.whole(layout_of(window, [0, 0, 0]), -1).pixel == grains_high / window.y
}
