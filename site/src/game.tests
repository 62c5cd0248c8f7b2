// The drill bites only when the player or the engineer sends it. These read that from the tally.
import test_tabs { BrowserTab, css, wait }
import ./looking { grains_taken, open_game, tap_at }

with test_tabs

test "nothing is taken by hovering, by aiming with the keys, or by a press in the sky" {
  set_time_limit(480s)
  tab = open_game()
  looking.point_at(tab, -24.5, 10.5)
  wait(2s)
  for key in ["left", "right", "up", "down"] { tab.press(key) }
  wait(2s)
  tap_at(tab, 40.0, -60.0)
  wait(3s)
  expect grains_taken(tab) == 0

  tap_at(tab, -24.5, 10.5)
  wait(1s)
  expect grains_taken(tab) == 5
}

test "a hold goes on biting, and ends wherever the button is let go" {
  set_time_limit(480s)
  tab = open_game()
  for place in ["#world", ".toolbar", ".help"] {
    before = grains_taken(tab)
    looking.point_at(tab, -24.5, 10.5)
    tab.pointer_down()
    wait(3s)
    if place == ".help" { tab.press("?") }
    tab.point_at(css(place), 4.0, 4.0)
    tab.pointer_up()
    if place == ".help" { tab.click("Back to the tower") }

    // A bite that was already ordered is still made.
    looking.point_at(tab, -20.5, 24.5)
    wait(1s)
    taken = grains_taken(tab)
    wait(3s)
    expect taken > before + 5 and grains_taken(tab) == taken
  }
}

test "the engineer orders no more once the player steps in, sends her away or starts again" {
  set_time_limit(480s)
  tab = open_game()
  for button in ["Lift weight", "Call the engineer", "Start again"] {
    before = grains_taken(tab)
    tab.click("Call the engineer")

    // She stacks the weights first.
    wait(5s)
    expect grains_taken(tab) > before

    tab.click(button)
    wait(2s)
    taken = grains_taken(tab)
    wait(3s)
    expect grains_taken(tab) == taken
  }

  expect grains_taken(tab) == 0 and tab.is_disabled("Lift weight")
}

// A keyboard repeats a held key about 30 times a second.
fn hold_key(tab: BrowserTab, key: Str, repeats: Int) {
  tab.key_down(key)
  for _ in 0..repeats {
    wait(33ms)
    tab.key_repeat(key)
  }

  tab.key_up(key)
}

test "holding B goes on biting, and ends when it's let go" {
  set_time_limit(480s)
  tab = open_game()
  tab.press("up")
  hold_key(tab, "b", 60)

  // A bite that was already ordered is still made.
  wait(1s)
  taken = grains_taken(tab)
  wait(3s)
  expect taken > 5 and grains_taken(tab) == taken
}

test "however long the key for a switch is held, it's switched once" {
  set_time_limit(480s)
  tab = open_game()
  switches = [("e", "Call the engineer"), ("h", "Hurry")]
  expect tab.count(css(".toolbar [aria-pressed]")) == switches.size
  for (key, button) in switches {
    for repeats in 0..4 {
      before = tab.attribute(button, "aria-pressed")
      hold_key(tab, key, repeats)
      expect tab.attribute(button, "aria-pressed") != before
    }
  }
}

test "pressing the tower that's already chosen keeps the game" {
  set_time_limit(480s)
  tab = open_game()
  for tower in ["Meadow", "Harbor", "Marsh"] {
    tab.click(tower)
    expect grains_taken(tab) == 0
    tab.press("b")
    wait(1s)
    tab.click(tower)
    expect grains_taken(tab) == 5
  }
}

test "no button loses the game but Start again and the other towers" {
  set_time_limit(480s)
  tab = open_game()
  tab.press("b")
  wait(1s)
  for button in tab.texts(css("button")) {
    if button is "Start again" | "Harbor" | "Marsh" { continue }
    tab.click(button)
    if button == "Help" { tab.click("Back to the tower") }
    expect grains_taken(tab) >= 5
  }
}
