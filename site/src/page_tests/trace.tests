// The pendulum, and the trace that it draws of the lean, the bites and the weights.
import test_tabs { BrowserTab, css, wait }
import ./looking {
  color_at, color_on_trace, draw_frames, grains_taken, is_brass, is_clay, is_ink, is_metal, is_red,
  is_sand, is_white,
}
import ./playing { open_game, tap_at }

with test_tabs

fn lean_shown(tab: BrowserTab) -> F64 {
  tab.texts(css(".figure"))[0].cut_text("°").0.to_float() else panic("no lean is shown")
}

test "the pendulum hangs plumb, and its trace still shows the start long afterward" {
  set_time_limit(480s)
  tab = open_game()
  tab.click("Hurry")
  wait(2s)
  tap_at(tab, -24.5, 10.5)
  wait(1s)
  tab.click("Add weight")
  wait(13s)
  tab.click("Hurry")
  draw_frames(tab)

  // By day 65 the creep has undone that one bite, and the lean is back at about 5°.
  lean = lean_shown(tab)
  hook_x = 115.0 * (lean / 57.3).sin()
  expect is_red(color_at(tab, hook_x, -60.0)) and is_brass(color_at(tab, hook_x + 0.5, -15.2))
  expect is_brass(color_on_trace(tab, lean + 0.2, -0.08))
  expect is_ink(color_on_trace(tab, 5.0, 0.97)) and is_white(color_on_trace(tab, -5.0, 0.97))
  expect is_sand(color_on_trace(tab, 5.05, 0.865))
  band = color_on_trace(tab, 0.0, 0.3)
  expect band.g > band.r + 30
  expect is_metal(color_on_trace(tab, -7.9, 0.5)) and is_white(color_on_trace(tab, -7.8, 0.95))
}

test "the trace marks a bite with any clay in red, and a bite of sand in yellow" {
  set_time_limit(480s)
  tab = open_game()

  // The first is all clay, and the second is three grains of sand and two of clay.
  tap_at(tab, -20.5, each(24.5, 15.5))
  wait(6s)
  tap_at(tab, -24.5, 10.5)
  wait(3s)
  draw_frames(tab)

  // The paper has room for 40 days, and the bites were about 8.9 and 2.9 days ago.
  expect is_clay(color_on_trace(tab, 5.0, 8.9 / 40.0))
  expect is_sand(color_on_trace(tab, 5.0, 2.9 / 40.0))
}

test "on a long trace, a bite of sand doesn't hide the red dot of the bite just before it" {
  set_time_limit(480s)
  tab = open_game()
  tab.set_frame_rate(4)
  for _ in 0..6 { tab.click("Add weight") }
  tab.click("Hurry")
  wait(100s)
  tab.click("Hurry")
  expect tab.is_visible("Day 401")
  lean = lean_shown(tab)
  tap_at(tab, -20.5, 24.5)
  tap_at(tab, -24.5, 10.5)
  wait(13s)
  draw_frames(tab)
  expect tab.is_visible("Day 414") and grains_taken(tab) == 10

  // The clay was bitten about 12.8 days ago. These are its dot's middle, and its four sides.
  for (across, back) in [(0.0, 0.0), (-0.1, 0.0), (0.1, 0.0), (0.0, -2.0), (0.0, 2.0)] {
    expect is_clay(color_on_trace(tab, lean + across, (12.8 + back) / 413.3))
  }
}
