// Holding the pointer or B down to go on biting: what keeps a hold going, and what ends it.
import test_tabs { BrowserTab, css, wait }
import ./looking { grains_taken, pixel_for, survey_in }
import ./playing { expect_hold_to_be_over, hold_key, hover_at, open_game, repeat_key, wait_for_day }

with test_tabs

test "a hold goes on biting, and ends wherever the button is let go" {
  set_time_limit(480s)
  tab = open_game()
  for place in ["#world", ".toolbar", ".help"] {
    before = grains_taken(tab)
    hover_at(tab, -24.5, 10.5)
    tab.pointer_down()
    wait(3s)
    if place == ".help" { tab.press("?") }
    tab.point_at(css(place), 4.0, 4.0)
    tab.pointer_up()
    if place == ".help" { tab.click("Back to the tower") }
    hover_at(tab, -20.5, 24.5)
    expect_hold_to_be_over(tab)
    expect grains_taken(tab) > before + 5
  }
}

test "holding B goes on biting, and ends when it's let go" {
  set_time_limit(480s)
  tab = open_game()
  tab.press("up")
  hold_key(tab, "b", 60)
  expect_hold_to_be_over(tab)
  expect grains_taken(tab) > 5
}

test "while the mouse and B both hold, the drill bites until both are let go" {
  set_time_limit(480s)
  tab = open_game()
  hover_at(tab, -24.5, 10.5)
  tab.pointer_down()
  tab.key_down("b")
  tab.press("s")
  wait(2s)
  expect grains_taken(tab) == 8

  is_mouse_first = each(true, false)
  if is_mouse_first { tab.pointer_up() } else { tab.key_up("b") }
  wait(3s)
  expect grains_taken(tab) == 23

  if is_mouse_first { tab.key_up("b") } else { tab.pointer_up() }
  wait(6s)
  expect grains_taken(tab) == 23
}

test "a hold that's dragged to the sky waits there, and goes on when it's dragged back" {
  set_time_limit(480s)
  tab = open_game()
  hover_at(tab, -24.5, 10.5)
  tab.pointer_down()
  wait(2s)
  hover_at(tab, 0.0, -100.0)
  for day in [4, 7] {
    wait_for_day(tab, day)
    expect grains_taken(tab) == 8
  }

  hover_at(tab, -24.5, 10.5)
  wait_for_day(tab, 10)
  expect grains_taken(tab) == 21
}

test "a mouse's hold ends at the browser's menu, which may swallow the release" {
  set_time_limit(480s)
  tab = open_game()
  hover_at(tab, -24.5, 10.5)
  tab.pointer_down()
  tab.fire_event(css("#world"), "contextmenu")
  wait(3s)
  expect grains_taken(tab) == 5
}

test "a finger's hold ends when it's lifted or interrupted, and leaves the mouse free to aim" {
  set_time_limit(480s)
  tab = open_game()
  (x, y) = pixel_for(-24.5, 10.5)
  tab.finger_down(css("#world"), x, y)
  if each(true, false) { tab.finger_up() } else { tab.cancel_touch() }
  hover_at(tab, -20.5, 24.5)
  wait(3s)
  expect grains_taken(tab) == 5 and tab.has_text(css(".advice"), "Take small bites")

  tab.press("b")
  wait(1s)
  expect tab.has_text(css(".advice"), "Cavities are still open in the clay.")
}

// This is sand under the right of the slab, so the rig drives round and the picture follows it.
const far_side = (269.0, 548.0)

fn open_on_phone() -> BrowserTab {
  tab = open_game()
  tab.resize(332, 680)
  wait(1s)
  tab
}

// A hold belongs to the pointer that began it, and to the ground that it pressed.
type Upset = tremble | long_press | brush_the_sky | shift_a_thumb | lift_a_thumb

test "nothing that's beside the point stops a hold, or moves it from under the slab" {
  set_time_limit(480s)
  upset = Upset.all[each(0..5)]
  tab = open_on_phone()
  world = css("#world")
  if upset is :shift_a_thumb | :lift_a_thumb { tab.finger_down(world, 20.0, 400.0, finger: 2) }
  tab.finger_down(world, far_side.0, far_side.1)
  wait(2s)
  match upset {
    :tremble => tab.finger_move(world, far_side.0 + 0.5, far_side.1)
    :long_press => tab.fire_event(world, "contextmenu")
    :brush_the_sky => {
      tab.finger_down(world, 20.0, 400.0, finger: 2)
      tab.finger_up(finger: 2)
    }
    :shift_a_thumb => tab.finger_move(world, 20.0, 380.0, finger: 2)
    :lift_a_thumb => tab.finger_up(finger: 2)
  }

  wait(8s)
  expect tab.texts(css(".figure"))[0].starts_with("6.")
}

test "a survey doesn't end the pointer's hold, whose next bite puts it out of date" {
  set_time_limit(480s)
  tab = open_game()
  hover_at(tab, -24.5, 10.5)
  tab.pointer_down()
  tab.press("s")
  expect survey_in(tab).starts_with("Left alone")
  wait(4s)
  expect grains_taken(tab) > 10 and survey_in(tab) == "The survey is out of date."
}

test "a hold of B goes on through a survey, though S stops its repeats, and ends as usual" {
  set_time_limit(480s)
  tab = open_game()
  tab.press("up")
  tab.key_down("b")
  tab.press("s")
  wait(3s)
  expect grains_taken(tab) > 5 and survey_in(tab) == "The survey is out of date."

  match each("let go", "another key", "another window") {
    "let go" => tab.key_up("b")
    "another key" => tab.press("down")
    else => {
      tab.hide()
      tab.show()
    }
  }

  // Another survey doesn't revive the hold.
  tab.press("s")
  expect_hold_to_be_over(tab)
  expect survey_in(tab).starts_with("Left alone")
}

test "the key of a disabled button doesn't end a hold of B, though it stops B's repeats" {
  set_time_limit(480s)
  tab = open_game()
  tab.press("up")
  tab.key_down("b")
  if each(false, true) { tab.press("s") }
  tab.press("l")
  wait(3s)
  tab.key_up("b")
  expect_hold_to_be_over(tab)
  expect grains_taken(tab) > 10
}

test "a stop ends the pointer's hold, which only a fresh press begins again" {
  set_time_limit(480s)
  tab = open_game()
  hover_at(tab, -24.5, 10.5)
  tab.pointer_down()
  wait_for_day(tab, 3)
  tab.press("x")
  taken = grains_taken(tab)
  wait(3s)
  hover_at(tab, -20.5, 13.5)
  wait(2s)
  expect taken > 5 and grains_taken(tab) == taken

  tab.pointer_up()
  tab.pointer_down()
  wait(3s)
  expect grains_taken(tab) > taken + 5
}

test "a second finger can stop the drill while the first is holding it" {
  set_time_limit(480s)
  tab = open_game()
  (x, y) = pixel_for(-24.5, 10.5)
  tab.finger_down(css("#world"), x, y)
  wait_for_day(tab, 3)
  tab.finger_down("Stop drill", 20.0, 10.0, finger: 2)
  tab.finger_up(finger: 2)
  taken = grains_taken(tab)
  wait(3s)
  expect taken > 5 and grains_taken(tab) == taken
}

test "a stop ends a hold of B, though the key goes on repeating, and a survey doesn't revive it" {
  set_time_limit(480s)
  tab = open_game()
  tab.press("up")
  tab.key_down("b")
  if each(false, true) {
    tab.press("s")
    wait(2s)
  } else {
    repeat_key(tab, "b", 20, 100ms)
  }

  if each(false, true) { tab.click("Stop drill") } else { tab.press("x") }
  taken = grains_taken(tab)
  wait(2s)
  tab.press("s")
  wait(2s)
  repeat_key(tab, "b", 30, 100ms)
  tab.press("s")
  wait(2s)
  expect taken > 5 and grains_taken(tab) == taken

  tab.key_up("b")
  tab.key_down("b")
  repeat_key(tab, "b", 30, 100ms)
  expect grains_taken(tab) > taken + 5
}
