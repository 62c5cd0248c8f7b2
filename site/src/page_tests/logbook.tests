// The logbook's figures. Its advice is tested in panels/words.tests, and in games.tests.
import test_tabs { css, wait }
import ./playing { open_game, tap_at }

with test_tabs

test "the gauges and the tally follow the tower as the drill eases it back" {
  set_time_limit(480s)
  tab = open_game()
  wait(300ms)
  expect tab.texts(css(".figure")) == ["5.01° right", "0.000°"]
  expect tab.texts(css(".limit")) == ["over 0.50°", "within 0.01°"]
  expect tab.texts(css(".tally")) == ["7,439 in the ground + 0 in buckets = 7,439"]

  tap_at(tab, -24.5, 10.5)
  wait(1s)
  expect tab.texts(css(".tally")) == ["7,434 in the ground + 5 in buckets = 7,439"]

  tab.pointer_down()
  wait(6s)
  tab.pointer_up()
  expect tab.texts(css(".figure"))[0].starts_with("3.")
  expect tab.texts(css(".figure"))[1].ends_with("° left")
  expect tab.texts(css(".limit")) == ["over 0.50°", "over 0.01°"]
  expect tab.texts(css(".vigil span")) == ["Day 8", "Calm for 0 of 21 days"]
}
