// A hold belongs to the pointer that began it, and to the ground that it pressed.
import test_tabs { BrowserTab, css, wait }
import ./page_tests/looking { grains_taken, pixel_for }
import ./page_tests/playing { hover_at, open_game }

with test_tabs

// This is sand under the right of the slab, so the rig drives round and the picture follows it.
const far_side = (269.0, 548.0)

fn open_on_phone() -> BrowserTab {
  tab = open_game()
  tab.resize(332, 680)
  wait(1s)
  tab
}

type Upset = tremble | long_press | brush_the_sky | shift_a_thumb | lift_a_thumb

test "nothing that's beside the point stops a hold, or moves it from under the slab" {
  set_time_limit(480s)
  upset = Upset.all[each(0..5)]
  tab = open_on_phone()
  world = css("#world")
  if upset is :shift_a_thumb | :lift_a_thumb { tab.finger_down(world, 20.0, 400.0, finger: 2) }
  tab.finger_down(world, far_side.0, far_side.1)
  wait(2s)
  match upset {
    :tremble => tab.finger_move(world, far_side.0 + 0.5, far_side.1)
    :long_press => tab.fire_event(world, "contextmenu")
    :brush_the_sky => {
      tab.finger_down(world, 20.0, 400.0, finger: 2)
      tab.finger_up(finger: 2)
    }
    :shift_a_thumb => tab.finger_move(world, 20.0, 380.0, finger: 2)
    :lift_a_thumb => tab.finger_up(finger: 2)
  }

  wait(8s)
  expect tab.texts(css(".figure"))[0].starts_with("6.")
}

test "a mouse's hold ends at the browser's menu, which may swallow the release" {
  set_time_limit(480s)
  tab = open_game()
  hover_at(tab, -24.5, 10.5)
  tab.pointer_down()
  tab.fire_event(css("#world"), "contextmenu")
  wait(3s)
  expect grains_taken(tab) == 5
}

test "a finger's hold ends when it's lifted or interrupted, and leaves the mouse free to aim" {
  set_time_limit(480s)
  tab = open_game()
  (x, y) = pixel_for(-24.5, 10.5)
  tab.finger_down(css("#world"), x, y)
  if each(true, false) { tab.finger_up() } else { tab.cancel_touch() }
  hover_at(tab, -20.5, 24.5)
  wait(3s)
  expect grains_taken(tab) == 5 and tab.has_text(css(".advice"), "Take small bites")

  tab.press("b")
  wait(1s)
  expect tab.has_text(css(".advice"), "Cavities are still open in the clay.")
}
