// Helpers that read the page's words and look at its pictures.
import test_tabs { BrowserTab, TestColor, css, wait }
import ../rules/plots { Plot }
import ../rules/works { Works }

pub fn grains_taken(tab: BrowserTab) -> Int {
  tab.texts(css(".tally"))[0].words().list()[5].to_int() else panic("the tally has changed")
}

pub fn survey_in(tab: BrowserTab) -> Text { tab.texts(css(".survey")).join("") }

pub fn draw_frames(tab: BrowserTab) {
  tab.set_gpu_drawing(true)
  wait(410ms)
  tab.set_gpu_drawing(false)
}

// The pixel for a place that's given in grains, from the middle of the lawn.
pub fn pixel_for(x: F64, y: F64) -> (F64, F64) { (400.0 + x * 2.0, 288.0 + y * 2.0) }

pub fn color_at(tab: BrowserTab, x: F64, y: F64) -> TestColor {
  (across, down) = pixel_for(x, y)
  tab.color_at(css("#world"), across, down)
}

// The color of the pendulum's paper at a lean in degrees, and at a share of the way from the pen
// to the paper's far end.
pub fn color_on_trace(tab: BrowserTab, lean: F64, age: F64) -> TestColor {
  box = tab.bounding_box(css("#trace"))
  unit = box.width / 100.0
  tab.color_at(
    css("#trace"),
    (50.0 + lean * 5.6) * unit,
    24.0 * unit + age * (box.height - 28.0 * unit),
  )
}

// Looks along a new game's true course, for six days from this one, on paper that has 60 days.
pub fn line_at(tab: BrowserTab, plot: Plot, weights: Int, day: Int) -> Text {
  var works = Works(plot, seed: if plot == :meadow { 1 } else { 2 }), inked = 0
  for _ in 0..weights { works.obey(:add_weight) }
  for k in 0..8 {
    while works.now() < day * 20 + k * 17 { works.step() }
    age = 1.0 - F64(works.now()) / 1200.0
    if is_ink(color_on_trace(tab, F64(works.tower.lean) / 1e6, age)) { inked += 1 }
  }

  if inked == 0 { "none" } else if inked == 8 { "solid" } else { "dashed" }
}

pub fn is_sky(c: TestColor) -> Bool { c.b > 180 and c.b > c.r + 30 }

pub fn is_grass(c: TestColor) -> Bool { c.g > c.r + 15 and c.g > c.b + 40 }

pub fn is_sand(c: TestColor) -> Bool { c.r > 160 and c.g > c.r * 7 / 10 and c.r > c.b + 50 }

pub fn is_clay(c: TestColor) -> Bool { 100 < c.r < 210 and c.g < c.r * 6 / 10 and c.b < c.g }

pub fn is_rock(c: TestColor) -> Bool { c.r < c.b < 110 }

pub fn is_marble(c: TestColor) -> Bool { c.r > 150 and 0 <= c.r - c.b < 45 }

pub fn is_yellow(c: TestColor) -> Bool { c.r > 200 and c.g > 140 and c.b < 70 }

pub fn is_metal(c: TestColor) -> Bool { c.r <= c.b + 10 and c.g <= c.b }

pub fn is_dark(c: TestColor) -> Bool { max(c.r, max(c.g, c.b)) < 75 }

pub fn is_white(c: TestColor) -> Bool { min(c.r, min(c.g, c.b)) > 190 }

pub fn is_red(c: TestColor) -> Bool { c.r > 170 and c.g < 100 and c.b < 100 }

pub fn is_ink(c: TestColor) -> Bool { c.r < 140 and c.b > c.r + 40 }

pub fn is_brass(c: TestColor) -> Bool { c.r > 190 and c.g > 130 and c.r > c.b + 90 }

pub fn is_green(c: TestColor) -> Bool { c.g > 130 and c.g > c.r + 60 and c.g > c.b + 40 }
