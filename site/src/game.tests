// The drill bites only when the player or the engineer sends it. These read that from the tally.
import test_tabs { becomes_true, css, wait }
import ./page_tests/looking { grains_taken, survey_in }
import ./page_tests/playing {
  hold_key, hover_at, open_game, order_four_bites, tap_at, wait_for_advice,
}

with test_tabs

test "nothing is taken by hovering, by aiming with the keys, or by a press in the sky" {
  set_time_limit(480s)
  tab = open_game()
  hover_at(tab, -24.5, 10.5)
  wait(2s)
  for key in ["left", "right", "up", "down"] { tab.press(key) }
  wait(2s)
  tap_at(tab, 40.0, -60.0)
  wait(3s)
  expect grains_taken(tab) == 0

  tap_at(tab, -24.5, 10.5)
  wait(1s)
  expect grains_taken(tab) == 5
}

test "the engineer orders no more once the player steps in, sends her away or starts again" {
  set_time_limit(480s)
  tab = open_game()
  for button in ["Lift weight", "Call the engineer", "Start again"] {
    before = grains_taken(tab)
    tab.click("Call the engineer")

    // She stacks the weights first.
    wait(5s)
    expect grains_taken(tab) > before

    tab.click(button)
    wait(2s)
    taken = grains_taken(tab)
    wait(3s)
    expect grains_taken(tab) == taken
  }

  expect grains_taken(tab) == 0 and tab.is_disabled("Lift weight")
}

test "however long the key for a switch is held, it's switched once" {
  set_time_limit(480s)
  tab = open_game()
  switches = [("e", "Call the engineer"), ("h", "Hurry")]
  expect tab.count(css(".toolbar [aria-pressed]")) == switches.size
  for (key, button) in switches {
    for repeats in 0..4 {
      before = tab.attribute(button, "aria-pressed")
      hold_key(tab, key, repeats)
      expect tab.attribute(button, "aria-pressed") != before
    }
  }
}

test "pressing the tower that's already chosen keeps the game" {
  set_time_limit(480s)
  tab = open_game()
  for tower in ["Meadow", "Harbor", "Marsh"] {
    tab.click(tower)
    expect grains_taken(tab) == 0
    tab.press("b")
    wait(1s)
    tab.click(tower)
    expect grains_taken(tab) == 5
  }
}

test "no button loses the game but Start again and the other towers" {
  set_time_limit(480s)
  tab = open_game()
  tab.press("b")
  wait(1s)
  for button in tab.texts(css("button")) {
    if button is "Start again" | "Harbor" | "Marsh" { continue }
    tab.click(button)
    if button == "Help" { tab.click("Back to the tower") }
    expect grains_taken(tab) >= 5
  }
}

test "the meadow's survey comes true after 60 days, and then goes" {
  set_time_limit(480s)
  tab = open_game()
  expect survey_in(tab) == ""
  tab.click("Survey")
  expect survey_in(tab) == "Left alone, it leans 5.40° right on day 61."
  wait(59s)
  expect survey_in(tab) == "Left alone, it leans 5.40° right on day 61."
  expect becomes_true(2s, () => survey_in(tab) == "")
  expect tab.is_visible("Day 61") and tab.texts(css(".figure"))[0] == "5.40° right"
}

test "the marsh falls on the day that the survey gave, and then can't be surveyed" {
  set_time_limit(480s)
  tab = open_game()
  tab.click("Marsh")
  tab.press("s")
  expect survey_in(tab) == "Left alone, it falls to the right on day 37."
  tab.click("Hurry")
  wait(11s)
  expect tab.texts(css(".advice")) == ["The tower has fallen. It stood for 37 days."]
  tab.press("s")
  expect tab.is_disabled("Survey") and survey_in(tab) == "" and tab.texts(css(".aim")) == [""]
}

test "a weight puts a survey out of date, unless it's refused, and a new game has none" {
  set_time_limit(480s)
  tab = open_game()
  tab.click("Marsh")
  tab.click("Survey")
  tab.click("Add weight")
  expect survey_in(tab) == "The survey is out of date."
  for _ in 0..5 { tab.click("Add weight") }
  tab.click("Survey")
  tab.press("w")
  expect survey_in(tab) == "Left alone, it leans 7.40° right on day 61, with the weights on."
  tab.click("Start again")
  expect survey_in(tab) == ""
}

test "a survey allows for the bites on order, and stands while the drill takes them" {
  set_time_limit(480s)
  tab = open_game()
  order_four_bites(tab)
  tab.click("Survey")
  expect grains_taken(tab) == 0 and survey_in(tab) == "Left alone, it leans 4.32° right on day 61."
  wait(7s)
  expect grains_taken(tab) == 20 and survey_in(tab) == "Left alone, it leans 4.32° right on day 61."
}

test "a survey leaves the engineer at work, and is counted once however long S is held" {
  set_time_limit(480s)
  tab = open_game()
  tab.click("Call the engineer")
  wait(34500ms)
  expect tab.is_visible("Day 35")
  hold_key(tab, "s", 5)
  expect survey_in(tab) == "Left alone, it's declared safe on day 58."
  expect tab.attribute("Call the engineer", "aria-pressed") == "true"
  wait_for_advice(tab, "Declared safe!", 24s)
  expect tab.is_visible("Day 58") and tab.is_disabled("Survey")
  tab.press("s")
  expect tab.texts(css(".advice")) == ["Declared safe! It took 75 grains and 1 survey."]
  expect survey_in(tab) == ""

  // The next game's count starts afresh, and the engineer's own orders put a survey out of date.
  tab.click("Start again")
  for key in ["s", "s", "e", "h"] { tab.press(key) }
  wait(1s)
  expect survey_in(tab) == "The survey is out of date."
  wait_for_advice(tab, "grains and 2 surveys.", 30s)
}
