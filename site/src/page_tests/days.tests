// How fast the days pass.
import test_tabs { wait }
import ./playing { open_game }

with test_tabs

test "Hurry speeds up the days, and they stop while the help is open" {
  set_time_limit(480s)
  tab = open_game()
  wait(1500ms)
  tab.click("Hurry")
  wait(2s)
  expect tab.is_visible("Day 10")
  tab.click("Help")
  wait(2s)
  expect tab.is_visible("How to play") and tab.is_visible("Day 10")

  tab.click("Back to the tower")
  wait(1s)
  expect tab.is_visible("Day 14")
}
