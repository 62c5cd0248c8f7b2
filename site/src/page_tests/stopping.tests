// Stop drill, and the bites that it calls off. That it ends a hold is in holds.tests.
import test_tabs { BrowserTab, becomes_true, css, wait }
import ./looking {
  color_at, color_on_trace, draw_frames, grains_taken, is_clay, is_metal, is_sand, is_yellow,
  survey_in,
}
import ./playing { hover_at, open_game, order_four_bites, tap_at, wait_for_advice, wait_for_day }

with test_tabs

// The colors of the dots in the first six days, on paper that's this many ticks long.
fn early_dots(tab: BrowserTab, now: Int, paper: Int) -> List<Text> {
  var dots = List<Text>(), last = ""
  for tick in 0..120 by 3 {
    color = color_on_trace(tab, 5.0, F64(now - tick) / F64(paper))
    dot = if is_clay(color) { "red" } else if is_sand(color) { "yellow" } else { "" }
    if dot != "" and dot != last { dots.push(dot) }
    last = dot
  }

  dots
}

test "four bites that are called off at once leave no mark on the ground, the trace or the lean" {
  set_time_limit(480s)
  tab = open_game()
  order_four_bites(tab)
  tab.click("Stop drill")
  wait_for_day(tab, 61)
  expect tab.texts(css(".tally")) == ["7,439 in the ground + 0 in buckets = 7,439"]
  expect tab.texts(css(".figure"))[0] == "5.40° right"
  draw_frames(tab)
  expect early_dots(tab, 1208, 1208).is_empty()
}

test "a bite that was made before the stop stays made, and its cavities close" {
  set_time_limit(480s)
  tab = open_game()
  order_four_bites(tab)
  expect becomes_true(2s, () => grains_taken(tab) == 5)
  tab.press("x")
  wait_for_day(tab, 61)
  expect grains_taken(tab) == 5 and tab.texts(css(".figure"))[0] == "5.08° right"
  draw_frames(tab)
  expect early_dots(tab, 1208, 1208) == ["red"]
}

test "a rig that's stopped on its way round takes a new order at once" {
  set_time_limit(480s)
  tab = open_game()
  tap_at(tab, 20.5, 24.5)
  wait(1s)
  tab.press("x")
  tap_at(tab, -20.5, 13.5)
  wait_for_day(tab, 10)
  draw_frames(tab)
  expect grains_taken(tab) == 5 and early_dots(tab, 188, 800) == ["yellow"]

  // These are the first bucket, on the left, and the clay that was called off.
  expect is_sand(color_at(tab, -77.0, -5.9)) and is_clay(color_at(tab, 20.5, 24.5))
}

test "a second stop turns the rig back too, and B then bites where it was aimed before" {
  set_time_limit(480s)
  tab = open_game()
  tap_at(tab, 20.5, 24.5)
  wait(1s)
  tab.press("x")
  wait(400ms)
  tap_at(tab, 20.5, 24.5)
  wait(400ms)
  tab.press("x")
  hover_at(tab, 0.0, -100.0)
  wait(6s)
  draw_frames(tab)
  expect is_yellow(color_at(tab, -67.0, -5.0)) and grains_taken(tab) == 0
  expect tab.texts(css(".aim")) == ["Sand, about 0.31° left."]

  // The rig has no time to drive round, and the sand lands in a bucket on the left.
  tab.press("b")
  wait(2s)
  draw_frames(tab)
  expect grains_taken(tab) == 5 and is_sand(color_at(tab, -77.0, -5.9))
}

test "an auger that's stopped as it slides in comes back out with nothing" {
  set_time_limit(480s)
  tab = open_game()
  tap_at(tab, -20.5, 24.5)
  tab.set_gpu_drawing(true)
  wait(410ms)
  expect is_metal(color_at(tab, -48.0, 1.4))
  tab.set_gpu_drawing(false)
  tab.press("x")
  wait_for_day(tab, 10)
  draw_frames(tab)
  expect grains_taken(tab) == 0 and not is_metal(color_at(tab, -48.0, 1.4))
}

test "a stop leaves the rig at its new aim once the auger is sliding in, and not before" {
  set_time_limit(480s)
  tab = open_game()
  (delay, reading) =
    each((2400ms, "Clay, about 0.27° right. Low side!"), (2s, "Sand, about 0.31° left."))
  tap_at(tab, 20.5, 24.5)
  wait(delay)
  tab.press("x")
  hover_at(tab, 0.0, -100.0)
  wait(6s)
  expect grains_taken(tab) == 0 and tab.texts(css(".aim")) == [reading]

  // That's too soon for the rig to drive round, so it was where the reading said.
  tab.press("b")
  wait(1s)
  expect grains_taken(tab) == 5
}

test "a stop calls off the engineer's bite and sends her away, but leaves her weights on" {
  set_time_limit(480s)
  tab = open_game()
  tab.click("Call the engineer")
  wait(4500ms)
  tab.click("Survey")
  expect grains_taken(tab) == 5 and survey_in(tab).starts_with("Left alone")

  // The survey only lapses if there was a bite to call off.
  tab.click("Stop drill")
  expect tab.attribute("Call the engineer", "aria-pressed") == "false"
  expect survey_in(tab) == "The survey is out of date."
  wait_for_day(tab, 20)
  expect grains_taken(tab) == 5 and tab.is_disabled("Add weight")
  for _ in 0..6 { tab.click("Lift weight") }
  expect tab.is_disabled("Lift weight")
}

test "with no bite on order, a stop still sends the engineer away, and leaves a survey standing" {
  set_time_limit(480s)
  tab = open_game()
  for key in ["e", "h", "s", "x"] { tab.press(key) }
  expect tab.attribute("Call the engineer", "aria-pressed") == "false"
  wait(2s)
  expect survey_in(tab) == "Left alone, it leans 5.40° right on day 61."
  expect tab.attribute("Hurry", "aria-pressed") == "true"
}

test "holding X stops the drill once, and doesn't call off a later order" {
  set_time_limit(480s)
  tab = open_game()
  tab.key_down("x")
  tap_at(tab, -24.5, 10.5)
  tab.key_repeat("x")
  wait(1s)
  expect grains_taken(tab) == 5
}

test "calling off a stray bite gives back the verdict of safe at once" {
  set_time_limit(480s)
  tab = open_game()
  verdict = "Declared safe! It took 75 grains."
  tab.click("Call the engineer")
  tab.click("Hurry")
  expect becomes_true(30s, () => tab.is_visible(verdict))
  tap_at(tab, 20.5, 24.5)
  wait(1s)
  expect not tab.is_visible(verdict)

  // Like any verdict, it ends the hurry.
  tab.press("h")
  tab.press("x")
  expect tab.is_visible(verdict) and tab.is_visible("Calm for 21 of 21 days")
  expect tab.attribute("Hurry", "aria-pressed") == "false"
  wait(30s)
  expect tab.is_visible(verdict) and tab.is_visible("Calm for 21 of 21 days")
}

test "a fall disables Stop drill, and X then does nothing" {
  set_time_limit(480s)
  tab = open_game()
  tab.click("Marsh")
  expect not tab.is_disabled("Stop drill")
  tab.press("h")
  wait_for_advice(tab, "The tower has fallen.", 15s)
  expect tab.is_disabled("Stop drill")
  before = tab.screen()
  tab.press("x")
  expect tab.screen() == before
}
