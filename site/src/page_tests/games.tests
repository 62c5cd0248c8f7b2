// Whole games: how they end, and what begins another.
import test_tabs { css, wait }
import ./looking {
  color_at, draw_frames, grains_taken, is_clay, is_grass, is_green, is_sky, is_yellow,
}
import ./playing { have_engineer_save_meadow, open_game, tap_at, wait_for_advice, wait_for_day }

with test_tabs

test "Start again puts back the days and the grains" {
  set_time_limit(480s)
  tab = open_game()
  tab.press("b")
  wait(1500ms)
  expect tab.is_visible("Day 2") and grains_taken(tab) == 5
  tab.click("Start again")
  expect tab.is_visible("Day 1") and tab.has_text(css(".tally"), "+ 0 in buckets")
}

test "pressing the tower that's already chosen keeps the game" {
  set_time_limit(480s)
  tab = open_game()
  for tower in ["Meadow", "Harbor", "Marsh"] {
    tab.click(tower)
    expect grains_taken(tab) == 0
    tab.press("b")
    wait(1s)
    tab.click(tower)
    expect grains_taken(tab) == 5
  }
}

test "no button loses the game but Start again and the other towers" {
  set_time_limit(480s)
  tab = open_game()
  tab.press("b")
  wait(1s)
  for button in tab.texts(css("button")) {
    if button is "Start again" | "Harbor" | "Marsh" { continue }
    tab.click(button)
    if button == "Help" { tab.click("Back to the tower") }
    expect grains_taken(tab) >= 5
  }
}

test "README.md's example plays out as it's shown" {
  set_time_limit(480s)
  tab = open_game()
  expect tab.texts(css(".aim")) == ["Sand, about 0.31° left."]
  for _ in 0..17 {
    tab.press("b")
    wait(3s)
  }

  wait_for_advice(tab, "Declared safe!", 45s)
  expect tab.is_visible("Day 91") and tab.texts(css(".figure"))[0] == "0.14° right"
  expect tab.texts(css(".advice")) == ["Declared safe! It took 82 grains."]
  expect tab.is_visible("On to the harbor")
}

test "fifteen patient taps in the sand save the first tower" {
  set_time_limit(480s)
  tab = open_game()
  for _ in 0..15 {
    tap_at(tab, -24.5, 10.5)
    wait(3s)
  }

  wait_for_day(tab, 90)
  expect tab.texts(css(".figure"))[0] == "0.32° right"
  expect tab.texts(css(".advice")) == ["Declared safe! It took 75 grains."]
}

test "the engineer stands the tower up, and it's declared safe" {
  set_time_limit(480s)
  tab = open_game()
  tab.click("Call the engineer")
  tab.click("Hurry")
  wait_for_advice(tab, "Hands off.", 30s)
  expect tab.is_visible("Calm for 3 of 21 days")
  wait_for_advice(tab, "Declared safe!", 6s)
  expect tab.texts(css(".advice")) == ["Declared safe! It took 75 grains."]
  expect tab.texts(css(".limit")) == ["within 0.50°", "within 0.01°"]
  expect tab.is_visible("Calm for 21 of 21 days")

  // The flag is green, and straight above the middle of the slab.
  draw_frames(tab)
  expect is_green(color_at(tab, 2.0, -134.0))

  expect tab.attribute("Hurry", "aria-pressed") == "false" and tab.is_visible("On to the harbor")
}

test "a weight takes back the verdict of safe and the way to the next tower, until it's lifted" {
  set_time_limit(480s)
  tab = open_game()
  have_engineer_save_meadow(tab)
  tab.click("Add weight")
  expect tab.has_text(css(".advice"), "Lift the weights off")
  expect not tab.is_visible("On to the harbor")

  tab.click("Lift weight")
  tab.click("On to the harbor")
  expect tab.has_text(css(".advice"), "This one leans left")
}

test "each verdict of safe leads on to the next tower, until the third" {
  set_time_limit(480s)
  tab = open_game()
  for (grains, onward) in [(75, "On to the harbor"), (95, "On to the marsh"), (108, "")] {
    tab.press("e")
    wait(90s)
    expect tab.texts(css(".advice")) == ["Declared safe! It took {grains} grains."]
    expect tab.texts(css("button")).filter(name => name.starts_with("On to")).join("") == onward
    if onward != "" { tab.click(onward) }
  }
}

test "a tower falls at a lean of exactly 8°" {
  set_time_limit(480s)
  tab = open_game()
  tab.click("Marsh")
  tab.click("Add weight")
  wait_for_advice(tab, "The tower has fallen.", 45s)
  expect tab.texts(css(".figure"))[0] == "8.00° right"
  expect tab.texts(css(".advice")) == ["The tower has fallen. It stood for 41 days."]
}

test "left alone, the marsh tower falls in a heap on its low side, and can be put back" {
  set_time_limit(480s)
  tab = open_game()
  tab.click("Marsh")
  tab.click("Hurry")
  wait_for_advice(tab, "The tower has fallen.", 15s)
  expect tab.texts(css(".figure"))[0].starts_with("8.0") and tab.is_disabled("Add weight")
  expect tab.texts(css(".urged")) == ["Start again"]

  wait(12s)
  draw_frames(tab)
  expect is_sky(color_at(tab, 10.0, -50.0))
  expect [50.0, 60.0, 70.0, 80.0].count(x => is_grass(color_at(tab, x, -3.0))) <= 1
  expect is_grass(color_at(tab, -45.0, -3.0))

  tab.click("Start again")
  draw_frames(tab)
  expect not is_sky(color_at(tab, 10.0, -50.0)) and is_grass(color_at(tab, 70.0, -3.0))
}

test "in a long game the rig stays in view beside the highest heap, and the tower still falls" {
  set_time_limit(480s)
  tab = open_game()
  tab.set_frame_rate(4)
  tab.click("Marsh")
  tab.click("Hurry")
  for bite in 0..50 {
    tap_at(tab, -20.5, 18.5 + F64(bite % 5 * 3))
    wait(1500ms)
  }

  // This brings the rig round to the heap, and does little else.
  wait(15s)
  tap_at(tab, 40.5, 20.5)
  wait(2s)
  draw_frames(tab)
  expect is_clay(color_at(tab, 43.5, -8.5))
  expect [60.0, 67.0].all(x => is_yellow(color_at(tab, x, -5.0)))

  wait_for_advice(tab, "The tower has fallen.", 30s)
  expect tab.texts(css(".figure"))[0].ends_with("° right")
  expect tab.texts(css(".tally")) == ["7,202 in the ground + 237 in buckets = 7,439"]
}

test "once the buckets are full and the tower still leans, Start again is highlighted" {
  set_time_limit(480s)
  tab = open_game()
  tab.click("Hurry")

  // This wastes its bites on both sides, which keeps the lean at about 3°.
  for k in 0..400 {
    if grains_taken(tab) == 480 { break }
    side = if tab.texts(css(".figure"))[0] > "3" { -1.0 } else { 1.0 }
    tap_at(tab, side * F64(4 + k % 7), F64(10 + k % 23))
    wait(400ms)
  }

  expect tab.texts(css(".advice")) == ["The buckets are full, so the drill can take no more."]
  expect tab.count(css(".urged")) == 0

  wait_for_advice(tab, "Start again, with fewer bites.", 6s)
  expect tab.texts(css(".urged")) == ["Start again"]

  tab.click("Start again")
  expect tab.count(css(".urged")) == 0
}
