// The buttons' tooltips, which mustn't get between the player and the ground.
import test_tabs { BrowserTab, css, role, wait }
import ./looking { grains_taken, pixel_for }
import ./playing { hover_at, open_game }

with test_tabs

fn shows_tooltip(tab: BrowserTab) -> Bool { tab.is_visible(role(:tooltip)) }

test "the first press on the deepest soil bites, though a tooltip has just covered it" {
  set_time_limit(480s)
  tab = open_game()
  tab.click("Marsh")
  (x, y) = pixel_for(-20.5, 38.5)
  button = tab.bounding_box("Stop drill")
  tab.point_at("Stop drill", x - button.x, button.height / 2.0)
  wait(1s)
  expect shows_tooltip(tab)

  // This goes straight up, to whatever is there.
  for step in 1..=8 {
    tab.point_at(css("body"), x, button.y + (y - button.y) * F64(step) / 8.0)
  }

  tab.pointer_down()
  tab.pointer_up()
  wait(5s)
  expect grains_taken(tab) == 5 and not shows_tooltip(tab)
}

test "every tooltip lets the pointer through to the picture, and goes when the mouse leaves" {
  set_time_limit(480s)
  tab = open_game()
  (width, height) = each((800, 424), (568, 320), (320, 568))
  tab.resize(width, height)
  names = tab.texts(css(".toolbar span"))
  expect names.size == tab.count(css("[data-tip]"))

  // One button has the focus, and Lift weight is disabled, so they're pointed at by their places.
  tab.click("Hurry")
  toolbar = tab.bounding_box(css(".toolbar"))
  for name in names {
    button = tab.bounding_box(name)
    tab.point_at(css(".toolbar"), button.x - toolbar.x + 8.0, button.y - toolbar.y + 8.0)
    wait(400ms)
    tip = tab.bounding_box(role(:tooltip))

    // Pointing fails if anything is in the way.
    tab.point_at(css("#world"), tip.x + tip.width / 2.0, tip.y + 2.0)
    wait(200ms)
    expect not shows_tooltip(tab)
  }
}

test "a press goes through a tooltip that the keyboard brought up" {
  set_time_limit(480s)
  tab = open_game()
  tab.focus("Add weight")
  tab.press("tab")
  wait(400ms)
  tip = tab.bounding_box(role(:tooltip))
  tab.point_at(css("#world"), tip.x + tip.width / 2.0, tip.y + 2.0)
  tab.pointer_down()
  tab.pointer_up()
  wait(4s)
  expect grains_taken(tab) == 5
}

test "after a click and a key, a button has no tooltip once the mouse has left it" {
  set_time_limit(480s)
  tab = open_game()
  for name in ["Add weight", "Survey", "Hurry", "Help"] {
    tab.click(name)
    if name == "Help" { tab.click("Back to the tower") }
    if name == "Survey" { tab.press("up") }
    hover_at(tab, 0.0, 20.0)
    if name != "Survey" { tab.press("up") }
    wait(400ms)
    expect (name, shows_tooltip(tab)) == (name, false)
  }

  // The keyboard and the mouse can still ask for one.
  tab.press("shift+tab")
  wait(400ms)
  expect tab.texts(role(:tooltip)) == ["Put every grain back"]
  tab.hover("Hurry")
  wait(400ms)
  expect tab.texts(role(:tooltip)) == ["Let the days pass four times as fast"]
}
