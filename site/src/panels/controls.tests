// The buttons and their keys, as a player sees them. A day lasts a second.
import test_tabs { css }
import ../page_tests/playing { open_game, wait_for_advice }

with test_tabs

test "the help explains Stop drill, and lists its key" {
  set_time_limit(480s)
  tab = open_game()
  tab.click("Help")
  expect tab.has_text(css(".help ul"), "Stop drill calls off every bite")
  expect tab.has_text(css(".help dl"), "Stop drill")
}

test "E does nothing after a fall, and L with no weight on doesn't send the engineer away" {
  set_time_limit(480s)
  tab = open_game()
  tab.click("Marsh")
  tab.click("Hurry")
  wait_for_advice(tab, "The tower has fallen.", 15s)
  tab.press("e")
  expect tab.attribute("Call the engineer", "aria-pressed") == "false"

  tab.click("Meadow")
  tab.click("Call the engineer")
  expect tab.is_disabled("Lift weight")
  tab.press("l")
  expect tab.attribute("Call the engineer", "aria-pressed") == "true"
}

test "whenever a button is disabled, its key changes nothing" {
  set_time_limit(480s)
  tab = open_game()
  tab.click("Marsh")
  (setup, ending, count) = each(
    ("e", "", 1),
    ("w w w w w w s e", "", 1),
    ("e h", "Declared safe!", 2),
    ("w h", "The tower has fallen.", 5),
  )
  for key in setup.words() { tab.press(key) }
  if ending != "" { wait_for_advice(tab, ending, 30s) }

  if ending == "Declared safe!" { tab.press("e") }
  disabled = tab.texts(css(".toolbar :disabled"))
  expect disabled.size == count

  before = tab.screen()
  for name in disabled {
    tab.press(commands.first_where(command => command.label == name)?.keys else panic("no key"))
    expect (name, tab.screen()) == (name, before)
  }
}
