// The whole picture, from far to near. It follows the works, and never changes them.
import browser
import graphics { Frame, RenderPass }
import shading { Vec2, black, clamp, exp, saturate, sin, srgb, vec2 }
import ../rules/calendar { ticks_per_day }
import ../rules/grid { Spot }
import ../rules/survey { Outlook }
import ../rules/works { Works }
import ./air
import ./backdrop
import ./crowd { Crowd }
import ./fittings
import ./grains { Grains }
import ./marks
import ./masonry
import ./pendulum { Pendulum }
import ./rig { Rig }
import ./ruin { Ruin }
import ./season { Season }
import ./sketch { Sketch }
import ./stance { Stance }
import ./town
import ./trace
import ./view { Layout, View, center_of }

const red_flag = srgb(0xe03828)
const green_flag = srgb(0x28c060)

// This is long enough for the crowd to leave, or for the dust of a fall to settle.
const days_to_play_out = 12.0

// `time` is in days. It goes on after a fall, when the works' own clock has stopped.
// `grains_tick` is the tick at which the grains were last brought up to date.
pub type Scene {
  time: F64,
  grains: Grains,
  grains_tick: Int = 0,
  rig: Rig,
  weights: F32,
  pendulum: Pendulum,
  loupe_at: Vec2,
  ruin: Ruin? = none,
  crowd: Crowd = Crowd(),
  pub pointed_at: Spot? = none,
}

pub fn Scene.new(works: Works) -> Scene {
  var scene = Scene {
    time: F64(works.now()) / F64(ticks_per_day),
    grains: Grains(works.ground),
    rig: Rig.of(works.drill, 0.0),
    weights: F32(works.tower.weights),
    pendulum: Pendulum(Stance.of(works.tower).angle),
    loupe_at: center_of(works.drill.move.to),
  }

  // A scene is made again if the GPU is lost, and mustn't replay what has already happened.
  scene.crowd.follow(works, days_to_play_out)
  if works.tower.has_fallen() { scene.follow(works, days_to_play_out, 0.0) }
  scene
}

pub fn Scene.follow(edit self, works: Works, days: F64, tick_part: F64) {
  @time += days
  @rig = if works.tower.has_fallen() {
    @rig.withdrawn(F32(days))
  } else {
    Rig.of(works.drill, tick_part)
  }

  @weights += clamp(F32(works.tower.weights) - @weights, F32(days * -4), F32(days * 4))
  @pendulum.follow(Stance.of(works.tower).angle, F32(days))
  @loupe_at = center_of(@focus(works)).mix(@loupe_at, exp(F32(days) * -9))
  @crowd.follow(works, F32(days))
  if @ruin is none and works.tower.has_fallen() { @ruin = Ruin(Stance.of(works.tower)) }
  if edit @ruin is some(ruin) { ruin.follow(F32(days)) }
  if replace(edit @grains_tick, works.now()) != works.now() {
    @grains.follow(works.ground, F32(@time))
  }
}

// The loupe follows the player's aim, or else the drill's.
fn Scene.focus(self, works: Works) -> Spot {
  wanted = @pointed_at else return works.drill.aim()
  works.aim_for(wanted) else wanted
}

pub fn Scene.draw(self, works: Works, canvas: HTMLCanvasElement, layout: Layout) {
  frame = Frame.new(canvas)
  view = View.whole(layout, @rig.side).sharpened(F32(frame.height) / layout.window.y)
  behind = @behind_grains(works, @season(works))
  frame.render_to_screen(black, (edit pass) => @draw_view(edit pass, works, view, behind))
}

// The loupe only looks underground, so it does without the town and its people.
pub fn Scene.draw_loupe(self, works: Works, canvas: HTMLCanvasElement) {
  frame = Frame.new(canvas)
  view = View.close_up(F32(frame.width), @loupe_at)
  frame.render_to_screen(black, (edit pass) => @draw_view(edit pass, works, view, Sketch()))
}

pub fn Scene.draw_trace(self, outlook: Outlook, canvas: HTMLCanvasElement) {
  trace.draw(canvas, outlook.works.watch.entries, outlook.leans_ahead(), @pendulum)
}

fn Scene.season(self, works: Works) -> Season { Season.after(F32(@time), works.plot) }

fn Scene.draw_view(self, edit pass: RenderPass, works: Works, view: View, behind: Sketch) {
  (time, season) = (F32(@time), @season(works))
  country = backdrop.country_of(works.plot)
  pass.camera = view.camera
  pass.fill(pixel => backdrop.color_at(pixel.position_2d(), country, view, season, time))
  behind.draw(edit pass, view)
  @grains.draw(edit pass, @rig, view, season, time)
  @over_grains(works).draw(edit pass, view)
  blocks = @ruin?.blocks() else masonry.blocks(Stance.of(works.tower))
  masonry.draw(edit pass, blocks, works.plot, view, season)
  @on_tower(works, season).draw(edit pass, view)
}

fn Scene.behind_grains(self, works: Works, season: Season) -> Sketch {
  (stance, time) = (Stance.of(works.tower), F32(@time))
  var sketch = Sketch()
  air.sketch_fireworks(edit sketch, @crowd.joy, time)
  sketch.light = season.light(0.85)
  town.sketch(edit sketch, works.plot, season, time)
  @crowd.sketch_birds(edit sketch, stance.place(vec2(0, -masonry.top)), time)
  sketch.light = season.work_light()
  air.sketch_flakes(edit sketch, season, time)
  @crowd.sketch_people(edit sketch, stance.angle, time)
  @rig.sketch_body(edit sketch, time)
  sketch
}

fn Scene.over_grains(self, works: Works) -> Sketch {
  var sketch = Sketch()
  marks.sketch_cavities(edit sketch, @grains.cavities, F32(@time))
  marks.sketch_aims(edit sketch, works, @pointed_at, F32(@time))
  @rig.sketch_auger(edit sketch, F32(@time))
  sketch
}

fn Scene.on_tower(self, works: Works, season: Season) -> Sketch {
  var sketch = Sketch(season.work_light())
  fittings.sketch_weights(edit sketch, Stance.of(works.tower), @weights)
  if @ruin is some(ruin) {
    sketch.opacity = saturate((1.6 - ruin.age) * 3)
    @sketch_ornaments(edit sketch, ruin.tipped(), false)
    ruin.sketch_dust(edit sketch)
  } else {
    @sketch_ornaments(edit sketch, Stance.of(works.tower), works.verdict() == :safe)
  }

  sketch
}

// Once the tower is safe, the bell rings and the flag turns green.
fn Scene.sketch_ornaments(self, edit sketch: Sketch, stance: Stance, is_safe: Bool) {
  time = F32(@time)
  @pendulum.sketch(edit sketch, stance)
  fittings.sketch_bell(edit sketch, stance, sin(time * 5) * (if is_safe { 0.45 } else { 0.02 }))
  fittings.sketch_flag(edit sketch, stance, if is_safe { green_flag } else { red_flag }, time)
}
