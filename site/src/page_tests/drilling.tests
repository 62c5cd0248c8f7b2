// Sending the drill by a press or a key, and what its bite does.
import test_tabs { css, wait }
import ./looking {
  color_at, draw_frames, grains_taken, is_clay, is_dark, is_grass, is_metal, is_white, is_yellow,
}
import ./playing { hover_at, open_game, tap_at }

with test_tabs

test "nothing is taken by hovering, by aiming with the keys, or by a press in the sky" {
  set_time_limit(480s)
  tab = open_game()
  hover_at(tab, -24.5, 10.5)
  wait(2s)
  for key in ["left", "right", "up", "down"] { tab.press(key) }
  wait(2s)
  tap_at(tab, 40.0, -60.0)
  wait(3s)
  expect grains_taken(tab) == 0

  tap_at(tab, -24.5, 10.5)
  wait(1s)
  expect grains_taken(tab) == 5
}

test "a tap sends the rig to that side, and slides the auger in as far as the tap" {
  set_time_limit(480s)
  tab = open_game()
  draw_frames(tab)
  expect is_yellow(color_at(tab, -67.0, -5.0)) and is_clay(color_at(tab, 20.5, 24.5))

  tap_at(tab, 20.5, 24.5)
  wait(2500ms)
  draw_frames(tab)
  expect is_yellow(color_at(tab, 67.0, -5.0)) and is_grass(color_at(tab, -67.0, -5.0))

  // The auger runs from its pivot at (58, -7), and stops at the tap.
  expect is_metal(color_at(tab, 39.25, 8.75)) and is_metal(color_at(tab, 20.7, 24.3))
  expect is_clay(color_at(tab, 17.5, 27.0))
}

test "the arrow keys aim the drill, and B sends it" {
  set_time_limit(480s)
  tab = open_game()
  for _ in 0..5 { tab.press("down") }
  tab.press("b")
  wait(1500ms)
  expect tab.has_text(css(".advice"), "Cavities are still open in the clay.")
}

test "a bite of clay goes to the first bucket, and leaves a cavity that closes weeks later" {
  set_time_limit(480s)
  tab = open_game()
  hover_at(tab, -20.5, 24.5)
  draw_frames(tab)
  expect is_white(color_at(tab, -18.3, 23.3)) and is_clay(color_at(tab, -20.5, 24.5))
  expect is_metal(color_at(tab, -77.0, -5.9))

  tap_at(tab, -20.5, 24.5)
  hover_at(tab, 0.0, -100.0)
  wait(5s)
  draw_frames(tab)
  expect is_dark(color_at(tab, -20.5, 24.5)) and is_clay(color_at(tab, -18.3, 23.3))
  expect is_clay(color_at(tab, -77.0, -5.9))

  wait(26s)
  draw_frames(tab)
  expect is_clay(color_at(tab, -20.5, 24.5)) and is_clay(color_at(tab, -77.0, -5.9))
}
