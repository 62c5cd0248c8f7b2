// The scene and the loupe, and what becomes of them without a GPU.
import test_tabs { css, open_tab, wait }
import ./looking {
  color_at, draw_frames, is_brass, is_clay, is_dark, is_grass, is_green, is_marble, is_red, is_rock,
  is_sand, is_sky,
}
import ./playing { hover_at, open_game, tap_at, wait_for_advice }

with test_tabs

test "the first screen shows the tower leaning over sand and clay in a basin of rock" {
  set_time_limit(480s)
  tab = open_game()
  draw_frames(tab)
  expect is_sky(color_at(tab, 60.0, -70.0))
  expect is_grass(color_at(tab, 120.0, -2.0))
  expect is_sand(color_at(tab, 50.5, 6.5))
  expect is_clay(color_at(tab, 50.5, 23.5))
  expect is_rock(color_at(tab, 110.0, 20.0))

  // These are the bell, and the green middle of the pendulum's scale.
  expect is_brass(color_at(tab, 10.8, -117.4)) and is_green(color_at(tab, 1.5, -10.9))

  // A visitor in a red coat pretends to hold up the low side.
  expect is_red(color_at(tab, 41.1, -5.6))

  // The tower's fifth cornice is 87 grains up. Leaning by 5°, it spans from about -15 to 30.
  expect is_marble(color_at(tab, -2.4, -82.1))
  expect is_sky(color_at(tab, -19.0, -83.5)) and not is_sky(color_at(tab, 25.0, -79.7))
}

test "each plot has its own landmark and season, and the harbor's lamps are lit in winter" {
  set_time_limit(480s)
  tab = open_game()
  draw_frames(tab)
  dome = color_at(tab, 108.0, -39.0)
  expect dome.r > dome.b + 50

  tab.click("Harbor")
  draw_frames(tab)
  (sea, sunset) = (color_at(tab, -45.0, -11.0), color_at(tab, 45.0, -48.0))
  expect sea.b > sea.r and sunset.r > sunset.b + 30

  tab.press("e")
  tab.press("h")
  wait_for_advice(tab, "Declared safe!", 25s)
  tab.press("h")
  wait(10s)
  draw_frames(tab)
  (snow, gallery) = (color_at(tab, -45.0, -3.0), color_at(tab, 2.0, -56.0))
  expect snow.b > 180 and gallery.r > 200 and gallery.r > gallery.b + 80
}

test "the loupe shows the grains at the drill's aim" {
  set_time_limit(480s)
  tab = open_game()
  tap_at(tab, -20.5, 24.5)
  hover_at(tab, 0.0, -100.0)
  wait(5s)
  draw_frames(tab)

  // The loupe is 143 pixels wide, and has the cavity in its middle.
  expect is_dark(tab.color_at(css("#loupe"), 77.0, 71.5))
  expect is_clay(tab.color_at(css("#loupe"), 91.0, 71.5))
}

test "after the GPU has been lost, the grains are drawn where they now are" {
  set_time_limit(480s)
  tab = open_game()
  tap_at(tab, -20.5, 24.5)
  hover_at(tab, 0.0, -100.0)
  wait(5s)
  draw_frames(tab)
  expect is_dark(color_at(tab, -20.5, 24.5))

  // By then the cavity has closed, and its clay is still in the first bucket.
  tab.lose_gpu()
  wait(26s)
  draw_frames(tab)
  expect is_clay(color_at(tab, -20.5, 24.5)) and is_clay(color_at(tab, -77.0, -5.9))
}

test "without a GPU, the page says what it needs" {
  tab = open_tab("/")
  wait(1s)
  expect tab.is_visible("This page needs a browser with WebGPU.")
}
