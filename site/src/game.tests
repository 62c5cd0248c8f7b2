// The drill bites only when the player or the engineer sends it. These read that from the tally.
import test_tabs { css, wait }
import ./page_tests/looking { grains_taken }
import ./page_tests/playing { hold_key, open_game }

with test_tabs

test "the engineer orders no more once the player steps in, sends her away or starts again" {
  set_time_limit(480s)
  tab = open_game()
  for button in ["Lift weight", "Call the engineer", "Start again"] {
    before = grains_taken(tab)
    tab.click("Call the engineer")

    // She stacks the weights first.
    wait(5s)
    expect grains_taken(tab) > before

    tab.click(button)
    wait(2s)
    taken = grains_taken(tab)
    wait(3s)
    expect grains_taken(tab) == taken
  }

  expect grains_taken(tab) == 0 and tab.is_disabled("Lift weight")
}

test "however long the key for a switch is held, it's switched once" {
  set_time_limit(480s)
  tab = open_game()
  switches = [("e", "Call the engineer"), ("h", "Hurry")]
  expect tab.count(css(".toolbar [aria-pressed]")) == switches.size
  for (key, button) in switches {
    for repeats in 0..4 {
      before = tab.attribute(button, "aria-pressed")
      hold_key(tab, key, repeats)
      expect tab.attribute(button, "aria-pressed") != before
    }
  }
}
