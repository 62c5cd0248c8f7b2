// The survey: its words, its dashed line, and when it lapses or goes.
import test_tabs { becomes_true, css, wait }
import ./looking { draw_frames, grains_taken, line_at, survey_in }
import ./playing { hold_key, open_game, order_four_bites, wait_for_advice }

with test_tabs

test "the meadow's survey comes true after 60 days, and then goes" {
  set_time_limit(480s)
  tab = open_game()
  expect survey_in(tab) == ""
  tab.click("Survey")
  expect survey_in(tab) == "Left alone, it leans 5.40° right on day 61."
  wait(59s)
  expect survey_in(tab) == "Left alone, it leans 5.40° right on day 61."
  expect becomes_true(2s, () => survey_in(tab) == "")
  expect tab.is_visible("Day 61") and tab.texts(css(".figure"))[0] == "5.40° right"
}

test "the marsh falls on the day that the survey gave, and then can't be surveyed" {
  set_time_limit(480s)
  tab = open_game()
  tab.click("Marsh")
  tab.press("s")
  expect survey_in(tab) == "Left alone, it falls to the right on day 37."
  tab.click("Hurry")
  wait(11s)
  expect tab.texts(css(".advice")) == ["The tower has fallen. It stood for 37 days."]
  tab.press("s")
  expect tab.is_disabled("Survey") and survey_in(tab) == ""
}

test "a weight puts a survey out of date, unless it's refused, and a new game has none" {
  set_time_limit(480s)
  tab = open_game()
  tab.click("Marsh")
  tab.click("Survey")
  tab.click("Add weight")
  expect survey_in(tab) == "The survey is out of date."
  for _ in 0..5 { tab.click("Add weight") }
  tab.click("Survey")
  tab.press("w")
  expect survey_in(tab) == "Left alone, it leans 7.40° right on day 61, with the weights on."
  tab.click("Start again")
  expect survey_in(tab) == ""
}

test "a survey allows for the bites on order, and stands while the drill takes them" {
  set_time_limit(480s)
  tab = open_game()
  order_four_bites(tab)
  tab.click("Survey")
  expect grains_taken(tab) == 0 and survey_in(tab) == "Left alone, it leans 4.32° right on day 61."
  wait(7s)
  expect grains_taken(tab) == 20 and survey_in(tab) == "Left alone, it leans 4.32° right on day 61."
}

test "a survey leaves the engineer at work, and is counted once however long S is held" {
  set_time_limit(480s)
  tab = open_game()
  tab.click("Call the engineer")
  wait(34500ms)
  expect tab.is_visible("Day 35")
  hold_key(tab, "s", 5)
  expect survey_in(tab) == "Left alone, it's declared safe on day 58."
  expect tab.attribute("Call the engineer", "aria-pressed") == "true"
  wait_for_advice(tab, "Declared safe!", 24s)
  expect tab.is_visible("Day 58") and tab.is_disabled("Survey")
  tab.press("s")
  expect tab.texts(css(".advice")) == ["Declared safe! It took 75 grains and 1 survey."]
  expect survey_in(tab) == ""

  // The next game's count starts afresh, and the engineer's own orders put a survey out of date.
  tab.click("Start again")
  for key in ["s", "s", "e", "h"] { tab.press(key) }
  wait(1s)
  expect survey_in(tab) == "The survey is out of date."
  wait_for_advice(tab, "grains and 2 surveys.", 30s)
}

test "a survey's dashed line gives way to the history as the days pass, and goes if it lapses" {
  set_time_limit(480s)
  tab = open_game()

  // A weight that's lifted at once leaves the tower on its course.
  for button in ["Survey", "Add weight", "Lift weight"] { tab.click(button) }
  draw_frames(tab)
  expect [15, 50].map(day => line_at(tab, :meadow, 0, day)) == ["none", "none"]

  tab.click("Survey")
  draw_frames(tab)
  expect [15, 50].map(day => line_at(tab, :meadow, 0, day)) == ["dashed", "dashed"]

  wait(30s)
  draw_frames(tab)
  expect [0, 15, 50].map(day => line_at(tab, :meadow, 0, day)) == ["solid", "solid", "dashed"]
}
