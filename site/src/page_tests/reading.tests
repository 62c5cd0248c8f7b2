// The reading at the aim.
import test_tabs { BrowserTab, css, wait }
import ./looking { pixel_for }
import ./playing { hover_at, open_game, wait_for_advice }

with test_tabs

fn reading_in(tab: BrowserTab) -> Text { tab.texts(css(".aim"))[0] }

test "the reading follows the pointer, and nothing is pressed" {
  set_time_limit(480s)
  tab = open_game()
  for (x, y, line) in [
    (-20.5, 13.5, "Sand, about 0.27° left."),
    (-20.5, 15.5, "Clay, about 0.27° left."),
    (20.5, 24.5, "Clay, about 0.27° right. Low side!"),
    (-25.5, 24.5, "Clay, about 0.34° left."),
    (-26.5, 24.5, "Clay, near the edge: it may do much or little."),
    (-36.5, 13.5, "Sand, beside the tower: it does little."),
  ] {
    hover_at(tab, x, y)
    expect reading_in(tab) == line
  }
}

test "with no pointer on the ground, the reading is for the drill's aim, or the keys'" {
  set_time_limit(480s)
  tab = open_game()
  expect reading_in(tab) == "Sand, about 0.31° left."

  (x, y) = pixel_for(-20.5, 24.5)
  tab.finger_down(css("#world"), x, y)
  tab.finger_up()
  wait(2500ms)
  expect tab.is_visible("Day 3") and reading_in(tab) == "Only cavities here. Move the aim, or wait."

  for _ in 0..2 { tab.press("right") }
  expect reading_in(tab) == "Clay, about 0.22° left."
}

test "there's no reading after a fall" {
  set_time_limit(480s)
  tab = open_game()
  tab.click("Marsh")
  expect reading_in(tab) != ""
  tab.click("Hurry")
  wait_for_advice(tab, "The tower has fallen.", 15s)
  expect tab.texts(css(".aim")) == [""]
}
