// Measures the panels, so that the picture can keep clear of them in any window and any font.
import page { Rect }
import shading { vec2 }
import ./picture/view { Area, Layout }

// The logbook grows and shrinks with what it says, and the picture mustn't keep doing that too. So
// it counts as the tallest that it has been since the window took its size.
var last_window: Rect? = none
var logbook_height = 0.0

pub fn measure() -> Layout {
  (window, logbook) = (rect_of("#world"), rect_of(".logbook"))
  if @last_window != window { (@last_window, @logbook_height) = (window, 0.0) }
  @logbook_height = max(@logbook_height, logbook.height)
  Layout {
    window: area_of(window).to.max(vec2(1, 1)),
    logbook: area_of(Rect { ..logbook, height: @logbook_height }),
    recorder: area_of(rect_of(".recorder")),
    toolbar: area_of(rect_of(".toolbar")),
  }
}

fn rect_of(selector: Str) -> Rect { page.rect(selector) else panic("the page has no {selector}") }

fn area_of(rect: Rect) -> Area {
  from = vec2(F32(rect.x), F32(rect.y))
  Area { from, to: from + vec2(F32(rect.width), F32(rect.height)) }
}
