import test_tabs { css, open_tab, wait }
import ./page_tests/looking {
  color_at, draw_frames, grains_taken, is_brass, is_clay, is_dark, is_grass, is_green, is_marble,
  is_metal, is_red, is_rock, is_sand, is_sky, is_white, is_yellow,
}
import ./page_tests/playing { hover_at, open_game, tap_at, wait_for_advice }

with test_tabs

test "the first screen shows the tower leaning over sand and clay in a basin of rock" {
  set_time_limit(480s)
  tab = open_game()
  draw_frames(tab)
  expect is_sky(color_at(tab, 60.0, -70.0))
  expect is_grass(color_at(tab, 120.0, -2.0))
  expect is_sand(color_at(tab, 50.5, 6.5))
  expect is_clay(color_at(tab, 50.5, 23.5))
  expect is_rock(color_at(tab, 110.0, 20.0))

  // These are the bell, and the green middle of the pendulum's scale.
  expect is_brass(color_at(tab, 10.8, -117.4)) and is_green(color_at(tab, 1.5, -10.9))

  // A visitor in a red coat pretends to hold up the low side.
  expect is_red(color_at(tab, 41.1, -5.6))

  // The tower's fifth cornice is 87 grains up. Leaning by 5°, it spans from about -15 to 30.
  expect is_marble(color_at(tab, -2.4, -82.1))
  expect is_sky(color_at(tab, -19.0, -83.5)) and not is_sky(color_at(tab, 25.0, -79.7))
}

test "a tap sends the rig to that side, and slides the auger in as far as the tap" {
  set_time_limit(480s)
  tab = open_game()
  draw_frames(tab)
  expect is_yellow(color_at(tab, -67.0, -5.0)) and is_clay(color_at(tab, 20.5, 24.5))

  tap_at(tab, 20.5, 24.5)
  wait(2500ms)
  draw_frames(tab)
  expect is_yellow(color_at(tab, 67.0, -5.0)) and is_grass(color_at(tab, -67.0, -5.0))

  // The auger runs from its pivot at (58, -7), and stops at the tap.
  expect is_metal(color_at(tab, 39.25, 8.75)) and is_metal(color_at(tab, 20.7, 24.3))
  expect is_clay(color_at(tab, 17.5, 27.0))
}

test "a bite of clay goes to the first bucket, and leaves a cavity that closes weeks later" {
  set_time_limit(480s)
  tab = open_game()
  hover_at(tab, -20.5, 24.5)
  draw_frames(tab)
  expect is_white(color_at(tab, -18.3, 23.3)) and is_clay(color_at(tab, -20.5, 24.5))
  expect is_metal(color_at(tab, -77.0, -5.9))

  tap_at(tab, -20.5, 24.5)
  hover_at(tab, 0.0, -100.0)
  wait(5s)
  draw_frames(tab)
  expect is_dark(color_at(tab, -20.5, 24.5)) and is_clay(color_at(tab, -18.3, 23.3))
  expect is_clay(color_at(tab, -77.0, -5.9))

  // The loupe is 143 pixels wide, and has the cavity in its middle.
  expect is_dark(tab.color_at(css("#loupe"), 77.0, 71.5))
  expect is_clay(tab.color_at(css("#loupe"), 91.0, 71.5))

  // The grains are put back where they were after the GPU has been lost.
  tab.lose_gpu()
  wait(26s)
  draw_frames(tab)
  expect is_clay(color_at(tab, -20.5, 24.5)) and is_clay(color_at(tab, -77.0, -5.9))
}

test "holding the drill in sand eases the lean, and the grains still add up" {
  set_time_limit(480s)
  tab = open_game()
  wait(300ms)
  expect tab.texts(css(".figure")) == ["5.01° right", "0.000°"]
  expect tab.texts(css(".limit")) == ["over 0.50°", "within 0.01°"]
  expect tab.texts(css(".tally")) == ["7,439 in the ground + 0 in buckets = 7,439"]

  tap_at(tab, -24.5, 10.5)
  wait(1s)
  expect tab.texts(css(".tally")) == ["7,434 in the ground + 5 in buckets = 7,439"]

  tab.pointer_down()
  wait(6s)
  tab.pointer_up()
  expect tab.texts(css(".figure"))[0].starts_with("3.")
  expect tab.texts(css(".figure"))[1].ends_with("° left")
  expect tab.texts(css(".limit")) == ["over 0.50°", "over 0.01°"]
  expect tab.texts(css(".vigil span")) == ["Day 8", "Calm for 0 of 21 days"]
}

test "weights are stacked on the high side, whichever tower it is" {
  set_time_limit(480s)
  tab = open_game()
  expect tab.is_disabled("Lift weight")
  tab.click("Harbor")
  for _ in 0..6 { tab.click("Add weight") }
  expect tab.is_disabled("Add weight")
  wait(2s)
  draw_frames(tab)
  expect tab.texts(css(".figure"))[0].ends_with("° left")
  expect is_red(color_at(tab, -10.8, -135.2))

  // The sixth weight is seen against the hills, which are orange in the sunset.
  expect is_metal(color_at(tab, 25.9, -24.7))
  tab.press("l")
  wait(1s)
  draw_frames(tab)
  expect not is_metal(color_at(tab, 25.9, -24.7))
}

test "the keys aim and bite, Hurry speeds up the days, and the help stops them" {
  set_time_limit(480s)
  tab = open_game()
  for _ in 0..5 { tab.press("down") }
  tab.press("b")
  wait(1500ms)
  expect tab.has_text(css(".advice"), "Cavities are still open in the clay.")

  tab.click("Hurry")
  wait(2s)
  expect tab.is_visible("Day 10")
  tab.click("Help")
  wait(2s)
  expect tab.is_visible("How to play") and tab.is_visible("Day 10")

  tab.click("Back to the tower")
  tab.click("Start again")
  expect tab.is_visible("Day 1") and tab.has_text(css(".tally"), "+ 0 in buckets")
}

test "the engineer stands the tower up, and it's declared safe" {
  set_time_limit(480s)
  tab = open_game()
  tab.click("Call the engineer")
  tab.click("Hurry")
  wait_for_advice(tab, "Hands off.", 30s)
  expect tab.is_visible("Calm for 3 of 21 days")
  wait_for_advice(tab, "Declared safe!", 6s)
  expect tab.texts(css(".advice")) == ["Declared safe! It took 75 grains."]
  expect tab.texts(css(".limit")) == ["within 0.50°", "within 0.01°"]
  expect tab.is_visible("Calm for 21 of 21 days")

  // The flag is green, and straight above the middle of the slab.
  draw_frames(tab)
  expect is_green(color_at(tab, 2.0, -134.0))

  expect tab.attribute("Hurry", "aria-pressed") == "false" and tab.is_visible("On to the harbor")

  tab.click("Call the engineer")
  tab.click("Add weight")
  expect tab.attribute("Call the engineer", "aria-pressed") == "false"
  expect tab.has_text(css(".advice"), "Lift the weights off")
  expect not tab.is_visible("On to the harbor")

  tab.click("Lift weight")
  tab.click("On to the harbor")
  expect tab.has_text(css(".advice"), "This one leans left")
}

test "left alone, the marsh tower falls in a heap on its low side, and can be put back" {
  set_time_limit(480s)
  tab = open_game()
  tab.click("Marsh")
  tab.click("Hurry")
  wait_for_advice(tab, "The tower has fallen.", 15s)
  expect tab.texts(css(".figure"))[0].starts_with("8.0") and tab.is_disabled("Add weight")
  expect tab.texts(css(".urged")) == ["Start again"]

  wait(12s)
  draw_frames(tab)
  expect is_sky(color_at(tab, 10.0, -50.0))
  expect [50.0, 60.0, 70.0, 80.0].count(x => is_grass(color_at(tab, x, -3.0))) <= 1
  expect is_grass(color_at(tab, -45.0, -3.0))

  tab.click("Start again")
  draw_frames(tab)
  expect not is_sky(color_at(tab, 10.0, -50.0)) and is_grass(color_at(tab, 70.0, -3.0))
}

test "in a long game the rig stays in view beside the highest heap, and the tower still falls" {
  set_time_limit(480s)
  tab = open_game()
  tab.set_frame_rate(4)
  tab.click("Marsh")
  tab.click("Hurry")
  for bite in 0..50 {
    tap_at(tab, -20.5, 18.5 + F64(bite % 5 * 3))
    wait(1500ms)
  }

  // This brings the rig round to the heap, and does little else.
  wait(15s)
  tap_at(tab, 40.5, 20.5)
  wait(2s)
  draw_frames(tab)
  expect is_clay(color_at(tab, 43.5, -8.5))
  expect [60.0, 67.0].all(x => is_yellow(color_at(tab, x, -5.0)))

  wait_for_advice(tab, "The tower has fallen.", 30s)
  expect tab.texts(css(".figure"))[0].ends_with("° right")
  expect tab.texts(css(".tally")) == ["7,202 in the ground + 237 in buckets = 7,439"]
}

test "once the buckets are full and the tower still leans, Start again is highlighted" {
  set_time_limit(480s)
  tab = open_game()
  tab.click("Hurry")

  // This wastes its bites on both sides, which keeps the lean at about 3°.
  for k in 0..400 {
    if grains_taken(tab) == 480 { break }
    side = if tab.texts(css(".figure"))[0] > "3" { -1.0 } else { 1.0 }
    tap_at(tab, side * F64(4 + k % 7), F64(10 + k % 23))
    wait(400ms)
  }

  expect tab.texts(css(".advice")) == ["The buckets are full, so the drill can take no more."]
  expect tab.count(css(".urged")) == 0

  wait_for_advice(tab, "Start again, with fewer bites.", 6s)
  expect tab.texts(css(".urged")) == ["Start again"]

  tab.click("Start again")
  expect tab.count(css(".urged")) == 0
}

test "each plot has its own landmark and season, and the harbor's lamps are lit in winter" {
  set_time_limit(480s)
  tab = open_game()
  draw_frames(tab)
  dome = color_at(tab, 108.0, -39.0)
  expect dome.r > dome.b + 50

  tab.click("Harbor")
  draw_frames(tab)
  (sea, sunset) = (color_at(tab, -45.0, -11.0), color_at(tab, 45.0, -48.0))
  expect sea.b > sea.r and sunset.r > sunset.b + 30

  tab.press("e")
  tab.press("h")
  wait_for_advice(tab, "Declared safe!", 25s)
  tab.press("h")
  wait(10s)
  draw_frames(tab)
  (snow, gallery) = (color_at(tab, -45.0, -3.0), color_at(tab, 2.0, -56.0))
  expect snow.b > 180 and gallery.r > 200 and gallery.r > gallery.b + 80
}

test "without a GPU, the page says what it needs" {
  tab = open_tab("/")
  wait(1s)
  expect tab.is_visible("This page needs a browser with WebGPU.")
}
