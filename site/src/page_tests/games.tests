// Whole games: how they end, and what begins another.
import test_tabs { css, wait }
import ./looking { grains_taken }
import ./playing { open_game }

with test_tabs

test "Start again puts back the days and the grains" {
  set_time_limit(480s)
  tab = open_game()
  tab.press("b")
  wait(1500ms)
  expect tab.is_visible("Day 2") and grains_taken(tab) == 5
  tab.click("Start again")
  expect tab.is_visible("Day 1") and tab.has_text(css(".tally"), "+ 0 in buckets")
}

test "pressing the tower that's already chosen keeps the game" {
  set_time_limit(480s)
  tab = open_game()
  for tower in ["Meadow", "Harbor", "Marsh"] {
    tab.click(tower)
    expect grains_taken(tab) == 0
    tab.press("b")
    wait(1s)
    tab.click(tower)
    expect grains_taken(tab) == 5
  }
}

test "no button loses the game but Start again and the other towers" {
  set_time_limit(480s)
  tab = open_game()
  tab.press("b")
  wait(1s)
  for button in tab.texts(css("button")) {
    if button is "Start again" | "Harbor" | "Marsh" { continue }
    tab.click(button)
    if button == "Help" { tab.click("Back to the tower") }
    expect grains_taken(tab) >= 5
  }
}
