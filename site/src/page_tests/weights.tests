// Adding weights and lifting them.
import test_tabs { css, wait }
import ./looking { color_at, draw_frames, is_metal, is_red, survey_in }
import ./playing { hold_key, open_game }

with test_tabs

test "weights are stacked on the high side, whichever tower it is" {
  set_time_limit(480s)
  tab = open_game()
  expect tab.is_disabled("Lift weight")
  tab.click("Harbor")
  for _ in 0..6 { tab.click("Add weight") }
  expect tab.is_disabled("Add weight")
  wait(2s)
  draw_frames(tab)
  expect tab.texts(css(".figure"))[0].ends_with("° left")
  expect is_red(color_at(tab, -10.8, -135.2))

  // The sixth weight is seen against the hills, which are orange in the sunset.
  expect is_metal(color_at(tab, 25.9, -24.7))
  tab.press("l")
  wait(1s)
  draw_frames(tab)
  expect not is_metal(color_at(tab, 25.9, -24.7))
}

test "holding W stacks all six weights, and holding L lifts them all" {
  set_time_limit(480s)
  tab = open_game()
  hold_key(tab, "w", 9, gap: 0ms)
  tab.press("s")
  expect tab.is_disabled("Add weight")
  expect survey_in(tab) == "Left alone, it leans 4.77° right on day 61, with the weights on."

  hold_key(tab, "l", 9, gap: 0ms)
  expect tab.is_disabled("Lift weight") and survey_in(tab) == "The survey is out of date."
  tab.press("s")
  expect survey_in(tab) == "Left alone, it leans 5.40° right on day 61."
}
