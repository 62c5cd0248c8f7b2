// The whole picture, from far to near. It follows the works, and never changes them.
import browser
import graphics { Frame, RenderPass }
import shading { black, vec2 }
import ../rules/calendar { ticks_per_day }
import ../rules/grid { Spot }
import ../rules/works { Works }
import ./backdrop
import ./grains { Grains }
import ./marks
import ./masonry
import ./rig { Rig }
import ./season { Season }
import ./sketch { Sketch }
import ./stance { Stance }
import ./view { View }

// `time` is in days. It goes on after a fall, when the works' own clock has stopped.
// `grains_tick` is the tick at which the grains were last brought up to date.
pub type Scene {
  time: F64,
  grains: Grains,
  grains_tick: Int = 0,
  rig: Rig,
  pub pointed_at: Spot? = none,
}

pub fn Scene.new(works: Works) -> Scene {
  Scene {
    time: F64(works.now()) / F64(ticks_per_day),
    grains: Grains(works.ground),
    rig: Rig.of(works.drill, 0.0),
  }
}

pub fn Scene.follow(edit self, works: Works, days: F64, tick_part: F64) {
  @time += days
  @rig = Rig.of(works.drill, tick_part)
  if replace(edit @grains_tick, works.now()) != works.now() {
    @grains.follow(works.ground, F32(@time))
  }
}

pub fn Scene.draw(self, works: Works, canvas: HTMLCanvasElement) {
  frame = Frame.new(canvas)
  view = View.whole(vec2(F32(frame.width), F32(frame.height)), @rig.side)
  frame.render_to_screen(black, (edit pass) => @draw_view(edit pass, works, view))
}

fn Scene.draw_view(self, edit pass: RenderPass, works: Works, view: View) {
  time = F32(@time)
  season = Season.after(time, works.plot)
  pass.camera = view.camera
  pass.fill(pixel => backdrop.color_at(pixel.position_2d(), view, season, time))
  @behind_grains(season).draw(edit pass, view)
  @grains.draw(edit pass, @rig, view, season, time)
  @over_grains(works).draw(edit pass, view)
  masonry.draw(edit pass, masonry.blocks(Stance.of(works.tower)), works.plot, view, season)
}

fn Scene.behind_grains(self, season: Season) -> Sketch {
  var sketch = Sketch(season.light(0.85))
  @rig.sketch_body(edit sketch, F32(@time))
  sketch
}

fn Scene.over_grains(self, works: Works) -> Sketch {
  var sketch = Sketch()
  marks.sketch_cavities(edit sketch, @grains.cavities, F32(@time))
  marks.sketch_aims(edit sketch, works, @pointed_at, F32(@time))
  @rig.sketch_auger(edit sketch, F32(@time))
  sketch
}
