// The drill bites only when the player or the engineer sends it. These read that from the tally.
import test_tabs { css, wait }
import ./page_tests/looking { grains_taken }
import ./page_tests/playing { hold_key, hover_at, open_game, tap_at }

with test_tabs

test "nothing is taken by hovering, by aiming with the keys, or by a press in the sky" {
  set_time_limit(480s)
  tab = open_game()
  hover_at(tab, -24.5, 10.5)
  wait(2s)
  for key in ["left", "right", "up", "down"] { tab.press(key) }
  wait(2s)
  tap_at(tab, 40.0, -60.0)
  wait(3s)
  expect grains_taken(tab) == 0

  tap_at(tab, -24.5, 10.5)
  wait(1s)
  expect grains_taken(tab) == 5
}

test "the engineer orders no more once the player steps in, sends her away or starts again" {
  set_time_limit(480s)
  tab = open_game()
  for button in ["Lift weight", "Call the engineer", "Start again"] {
    before = grains_taken(tab)
    tab.click("Call the engineer")

    // She stacks the weights first.
    wait(5s)
    expect grains_taken(tab) > before

    tab.click(button)
    wait(2s)
    taken = grains_taken(tab)
    wait(3s)
    expect grains_taken(tab) == taken
  }

  expect grains_taken(tab) == 0 and tab.is_disabled("Lift weight")
}

test "however long the key for a switch is held, it's switched once" {
  set_time_limit(480s)
  tab = open_game()
  switches = [("e", "Call the engineer"), ("h", "Hurry")]
  expect tab.count(css(".toolbar [aria-pressed]")) == switches.size
  for (key, button) in switches {
    for repeats in 0..4 {
      before = tab.attribute(button, "aria-pressed")
      hold_key(tab, key, repeats)
      expect tab.attribute(button, "aria-pressed") != before
    }
  }
}

test "pressing the tower that's already chosen keeps the game" {
  set_time_limit(480s)
  tab = open_game()
  for tower in ["Meadow", "Harbor", "Marsh"] {
    tab.click(tower)
    expect grains_taken(tab) == 0
    tab.press("b")
    wait(1s)
    tab.click(tower)
    expect grains_taken(tab) == 5
  }
}

test "no button loses the game but Start again and the other towers" {
  set_time_limit(480s)
  tab = open_game()
  tab.press("b")
  wait(1s)
  for button in tab.texts(css("button")) {
    if button is "Start again" | "Harbor" | "Marsh" { continue }
    tab.click(button)
    if button == "Help" { tab.click("Back to the tower") }
    expect grains_taken(tab) >= 5
  }
}
