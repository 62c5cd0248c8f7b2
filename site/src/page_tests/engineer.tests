// Calling the engineer, and sending her away.
import test_tabs { wait }
import ./looking { grains_taken }
import ./playing { have_engineer_save_meadow, open_game }

with test_tabs

test "the engineer orders no more once the player steps in, sends her away or starts again" {
  set_time_limit(480s)
  tab = open_game()
  for button in ["Lift weight", "Call the engineer", "Start again"] {
    before = grains_taken(tab)
    tab.click("Call the engineer")

    // She stacks the weights first.
    wait(5s)
    expect grains_taken(tab) > before

    tab.click(button)
    wait(2s)
    taken = grains_taken(tab)
    wait(3s)
    expect grains_taken(tab) == taken
  }

  expect grains_taken(tab) == 0 and tab.is_disabled("Lift weight")
}

test "she can be called to a tower that's safe, and a weight sends her away there too" {
  set_time_limit(480s)
  tab = open_game()
  have_engineer_save_meadow(tab)
  tab.click("Call the engineer")
  expect tab.attribute("Call the engineer", "aria-pressed") == "true"
  tab.click("Add weight")
  expect tab.attribute("Call the engineer", "aria-pressed") == "false"
}
