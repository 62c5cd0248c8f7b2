import test_tabs { BrowserTab, css, wait }
import ./looking { open_game }

with test_tabs

// This is sand under the right of the slab, so the rig drives round and the picture follows it.
const far_side = (269.0, 548.0)

fn open_on_phone() -> BrowserTab {
  tab = open_game()
  tab.resize(332, 680)
  wait(1s)
  tab
}

test "on a phone, a finger that trembles keeps the drill under the slab as the picture slides" {
  set_time_limit(480s)
  tab = open_on_phone()
  tab.finger_down(css("#world"), far_side.0, far_side.1)
  wait(2s)
  tab.finger_move(css("#world"), far_side.0 + 0.5, far_side.1)
  wait(8s)
  expect tab.texts(css(".figure"))[0].starts_with("6.")
}
