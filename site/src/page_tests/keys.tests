// The buttons' keys: when they're held, when they're disabled, and where they're listed.
import test_tabs { css }
import ../panels/keys { commands }
import ./playing { hold_key, open_game, wait_for_advice }

with test_tabs

test "however long the key for a switch is held, it's switched once" {
  set_time_limit(480s)
  tab = open_game()
  switches = [("e", "Call the engineer"), ("h", "Hurry")]
  expect tab.count(css(".toolbar [aria-pressed]")) == switches.size
  for (key, button) in switches {
    for repeats in 0..4 {
      before = tab.attribute(button, "aria-pressed")
      hold_key(tab, key, repeats)
      expect tab.attribute(button, "aria-pressed") != before
    }
  }
}

test "whenever a button is disabled, its key changes nothing" {
  set_time_limit(480s)
  tab = open_game()
  tab.click("Marsh")
  (setup, ending, count) = each(
    ("e", "", 1),
    ("w w w w w w s e", "", 1),
    ("e h", "Declared safe!", 2),
    ("w h", "The tower has fallen.", 5),
  )
  for key in setup.words() { tab.press(key) }
  if ending != "" { wait_for_advice(tab, ending, 30s) }

  if ending == "Declared safe!" { tab.press("e") }
  disabled = tab.texts(css(".toolbar :disabled"))
  expect disabled.size == count

  before = tab.screen()
  for name in disabled {
    tab.press(commands.first_where(command => command.label == name)?.keys else panic("no key"))
    expect (name, tab.screen()) == (name, before)
  }
}

test "after a fall, E doesn't call the engineer" {
  set_time_limit(480s)
  tab = open_game()
  tab.click("Marsh")
  tab.click("Hurry")
  wait_for_advice(tab, "The tower has fallen.", 15s)
  tab.press("e")
  expect tab.attribute("Call the engineer", "aria-pressed") == "false"

  // She can be called to the next game.
  tab.click("Meadow")
  tab.press("e")
  expect tab.attribute("Call the engineer", "aria-pressed") == "true"
}

test "with no weight on, L doesn't send the engineer away" {
  set_time_limit(480s)
  tab = open_game()
  tab.click("Call the engineer")
  expect tab.is_disabled("Lift weight")
  tab.press("l")
  expect tab.attribute("Call the engineer", "aria-pressed") == "true"
}

test "the help explains Stop drill, and lists its key" {
  set_time_limit(480s)
  tab = open_game()
  tab.click("Help")
  expect tab.has_text(css(".help ul"), "Stop drill calls off every bite")
  expect tab.has_text(css(".help dl"), "Stop drill")
}
