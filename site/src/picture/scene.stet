// The whole picture, from far to near. It follows the works, and never changes them.
import browser
import graphics { Frame }
import shading { black, vec2 }
import ../rules/calendar { ticks_per_day }
import ../rules/works { Works }
import ./backdrop
import ./grains { Grains }
import ./masonry
import ./season { Season }
import ./stance { Stance }
import ./view { View }

// `time` is in days. It goes on after a fall, when the works' own clock has stopped.
pub type Scene { time: F64, grains: Grains }

pub fn Scene.new(works: Works) -> Scene {
  Scene { time: F64(works.now()) / F64(ticks_per_day), grains: Grains(works.ground) }
}

pub fn Scene.follow(edit self, works: Works, days: F64) {
  @time += days
  @grains.follow(works.ground, F32(@time))
}

pub fn Scene.draw(self, works: Works, canvas: HTMLCanvasElement) {
  frame = Frame.new(canvas)
  view = View.whole(vec2(F32(frame.width), F32(frame.height)))
  time = F32(@time)
  season = Season.after(time, works.plot)
  frame.render_to_screen(black, (edit pass) => {
    pass.camera = view.camera
    pass.fill(pixel => backdrop.color_at(pixel.position_2d(), view, season, time))
    @grains.draw(edit pass, view, season, time)
    masonry.draw(edit pass, masonry.blocks(Stance.of(works.tower)), works.plot, view, season)
  })
}
