// Adding weights and lifting them.
import test_tabs { css, wait }
import ./looking { color_at, draw_frames, is_metal, is_red }
import ./playing { open_game }

with test_tabs

test "weights are stacked on the high side, whichever tower it is" {
  set_time_limit(480s)
  tab = open_game()
  expect tab.is_disabled("Lift weight")
  tab.click("Harbor")
  for _ in 0..6 { tab.click("Add weight") }
  expect tab.is_disabled("Add weight")
  wait(2s)
  draw_frames(tab)
  expect tab.texts(css(".figure"))[0].ends_with("° left")
  expect is_red(color_at(tab, -10.8, -135.2))

  // The sixth weight is seen against the hills, which are orange in the sunset.
  expect is_metal(color_at(tab, 25.9, -24.7))
  tab.press("l")
  wait(1s)
  draw_frames(tab)
  expect not is_metal(color_at(tab, 25.9, -24.7))
}
