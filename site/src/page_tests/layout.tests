// Windows of every size: the panels fit, and the picture keeps clear of them.
import random
import shading { vec2 }
import test_tabs { BoundingBox, BrowserTab, css, wait }
import ../picture/view { Area, Layout, View, grains_in_range, pixel_in, places_to_see }
import ../rules/plots { Plot }
import ./looking {
  draw_frames, grains_taken, is_clay, is_dark, is_metal, is_red, is_sand, line_at, survey_in,
}
import ./playing { have_engineer_save_meadow, open_game }

with test_tabs

test "on a phone, the panels fit, the buckets are in view, and a touch lands under the finger" {
  set_time_limit(480s)
  tab = open_game()
  tab.resize(332, 680)
  wait(1s)
  for panel in [".logbook", ".recorder", ".toolbar"] {
    box = tab.bounding_box(css(panel))
    expect box.x >= 0.0
      and box.x + box.width <= 332.0
      and not tab.overflows_horizontally(css(panel))
  }

  // A grain is still two pixels wide, but the middle of the lawn is now at (220, 527).
  tab.point_at(css("#world"), 179.0, 576.0)
  tab.pointer_down()
  tab.pointer_up()
  wait(3s)
  draw_frames(tab)
  expect is_dark(tab.color_at(css("#world"), 179.0, 576.0))
  expect is_clay(tab.color_at(css("#world"), 66.0, 515.0))
}

fn area_of(tab: BrowserTab, selector: Str) -> Area {
  box = tab.bounding_box(css(selector))
  from = vec2(F32(box.x), F32(box.y))
  Area { from, to: from + vec2(F32(box.width), F32(box.height)) }
}

fn view_in(tab: BrowserTab, rig_side: F32) -> View {
  measured = Layout {
    window: area_of(tab, "#world").to,
    logbook: area_of(tab, ".logbook"),
    recorder: area_of(tab, ".recorder"),
    toolbar: area_of(tab, ".toolbar"),
  }

  View.whole(measured, rig_side)
}

test "on a small phone held sideways, the marsh's deep sand can be seen and pressed" {
  set_time_limit(480s)
  tab = open_game()
  tab.resize(568, 320, pixel_ratio: each(1.0, 2.0))
  tab.click("Marsh")
  draw_frames(tab)
  world = css("#world")
  (x, y) = pixel_in(view_in(tab, -1), vec2(-20.5, 38.5))
  expect is_sand(tab.color_at(world, x, y))

  // Pointing fails if a panel is in the way.
  tab.point_at(world, x, y)
  tab.pointer_down()
  tab.pointer_up()
  wait(400ms)
  draw_frames(tab)
  expect grains_taken(tab) == 5 and is_metal(tab.color_at(world, x, y))
}

fn are_apart(a: BoundingBox, b: BoundingBox) -> Bool {
  a.x + a.width <= b.x or b.x + b.width <= a.x or a.y + a.height <= b.y or b.y + b.height <= a.y
}

fn covers(box: BoundingBox, at: (F64, F64)) -> Bool {
  box.x < at.0 < box.x + box.width and box.y < at.1 < box.y + box.height
}

fn expect_room_for_everything(tab: BrowserTab, plot: Plot, width: Int, height: Int) {
  tab.resize(width, height)
  var boxes = [".logbook", ".recorder", ".toolbar"].map(panel => tab.bounding_box(css(panel)))
  for k, box in boxes {
    expect 0.0 <= box.x <= F64(width) - box.width and 0.0 <= box.y <= F64(height) - box.height
    expect boxes[..k].all(other => are_apart(box, other))
  }

  if tab.is_visible(css("#loupe")) {
    boxes.push(tab.bounding_box(css("#loupe")))
    expect boxes[..3].all(panel => are_apart(boxes[3], panel))
  }

  // Nothing spills out of its panel, and the survey's words leave room for its line.
  expect [".logbook", ".recorder", ".toolbar"].all(
    name => not tab.overflows_horizontally(css(name))
  )
  expect tab.bounding_box(css("#trace")).height > 100.0

  (window, places) = (tab.bounding_box(css("#world")), places_to_see(plot))
  for rig_side in [F32(-1), F32(1)] {
    shown = view_in(tab, rig_side)
    hidden = places.first_where(place => {
      at = pixel_in(shown, place)
      not covers(window, at) or boxes.any(box => covers(box, at))
    })

    expect (width, height, hidden) == (width, height, none)
    expect 1 / shown.pixel > 1.3
  }

  // Pointing fails if a panel is in the way.
  deepest = grains_in_range(plot).max_by(grain => grain.y) else panic("there's no ground")
  for place in [vec2(-24, 14), vec2(24, 14), deepest] {
    (x, y) = pixel_in(view_in(tab, -1), place)
    tab.point_at(css("#world"), x, y)
  }

  // This leaves the pointer where the next window won't move from under it.
  tab.point_at(css("#world"), 1.0, 1.0)
}

test "from a phone to a desktop, no panel covers another, the tower or the drill's range" {
  set_time_limit(600s)
  tab = open_game()

  // The logbook is at its tallest with the introduction, or with the button for the next tower.
  // The survey has the most to say with weights on.
  for key in ["w", "s", "s"] { tab.press(key) }
  expect survey_in(tab).ends_with(", with the weights on.")
  if each(false, true) { have_engineer_save_meadow(tab) }

  var rng = random.new(1)
  var sizes: List<(Int, Int)> = [
    (568, 320), (667, 320), (740, 360), (844, 390), (800, 424), (640, 480), (700, 600), (1024, 768),
    (1920, 1080), (667, 375), (568, 420), (568, 421), (568, 504), (568, 568), (800, 421),
    (800, 481), (621, 320), (779, 421), (780, 421), (621, 1280), (800, 1280), (360, 568),
    (419, 568), (420, 755), (620, 1115), (620, 1400), (1024, 1366),
  ]

  // The small windows are the tight ones.
  for _ in 0..20 { sizes.push((568 + rng.below(250), 320 + rng.below(380))) }
  for (one, other) in sizes {
    expect_room_for_everything(tab, :meadow, one, other)
    expect_room_for_everything(tab, :meadow, other, one)
  }
}

test "on a phone, each plot's tower and deepest grains are clear of the panels" {
  set_time_limit(480s)
  tab = open_game()
  for plot in Plot.all {
    tab.click(plot.title)
    for (width, height) in [(568, 320), (667, 375), (844, 390), (320, 568)] {
      expect_room_for_everything(tab, plot, width, height)
    }
  }
}

fn is_inside(box: BoundingBox, outer: BoundingBox) -> Bool {
  outer.x <= box.x <= outer.x + outer.width - box.width
    and outer.y <= box.y <= outer.y + outer.height - box.height
}

test "on the smallest phone, the advice, the survey, the reading and the buttons all show at once" {
  set_time_limit(480s)
  tab = open_game()
  (width, height) = each((568, 320), (320, 568))
  tab.resize(width, height)
  tab.click("Marsh")
  before = view_in(tab, -1)
  for _ in 0..6 { tab.click("Add weight") }
  tab.click("Survey")
  draw_frames(tab)
  expect line_at(tab, :marsh, 6, 30) == "dashed"
  expect_room_for_everything(tab, :marsh, width, height)

  // These are the longest that each can be, and neither moves the picture.
  (x, y) = pixel_in(before, vec2(30.5, 24.5))
  tab.point_at(css("#world"), x, y)
  expect tab.texts(css(".aim")) == ["Clay, near the edge: it may do much or little. Low side!"]
  expect survey_in(tab) == "Left alone, it leans 7.40° right on day 61, with the weights on."
  expect view_in(tab, -1) == before

  var parts = [(".advice", ".logbook"), (".aim", ".logbook"), (".survey", ".recorder")].map(
    ((part, panel)) => (tab.bounding_box(css(part)), panel)
  )
  names = tab.texts(css(".toolbar span"))
  for name in names {
    parts.push((tab.bounding_box(css(".toolbar span", text: name)), ".toolbar"))
  }

  expect names == [
    "Add weight", "Lift weight", "Stop drill", "Survey", "Call the engineer", "Hurry",
    "Start again", "Help",
  ]
  for k, (box, panel) in parts {
    expect box.width > 15.0 and box.height > 9.0 and is_inside(box, tab.bounding_box(css(panel)))
    expect parts[..k].all(other => are_apart(box, other.0))
  }
}

test "on the smallest phone, the marsh is in view from the start" {
  set_time_limit(480s)
  tab = open_game()
  (width, height) = each((568, 320), (320, 568))
  tab.resize(width, height)
  tab.click("Marsh")
  expect_room_for_everything(tab, :marsh, width, height)
}

test "where no panel is in the way, the picture is neither moved nor shrunk" {
  set_time_limit(480s)
  tab = open_game()

  // Each window has the pixel for the middle of the lawn, and how many there are to 100 grains.
  for (width, height, expected) in [
    (1920, 1080, (960, 748, 509)), (1024, 768, (512, 532, 362)), (900, 480, (450, 333, 226)),
    (768, 1024, (384, 780, 330)), (390, 844, (258, 660, 235)), (360, 740, (239, 574, 217)),
  ] {
    tab.resize(width, height)
    shown = view_in(tab, -1)
    (x, y) = pixel_in(shown, vec2(0, 0))
    expect [x, y, F64(100 / shown.pixel)].map(n => n.round().to_int_clamped())
      == [expected.0, expected.1, expected.2]
  }
}

test "the picture makes way for a logbook that grows, and stays put when it shrinks again" {
  set_time_limit(480s)
  tab = open_game()
  tab.resize(568, 680)
  first = view_in(tab, -1)
  have_engineer_save_meadow(tab)

  // The panels are measured at the next frame.
  wait(1s)
  second = view_in(tab, -1)
  expect second != first

  // The flag is red again, and the logbook is as it was at first.
  tab.click("Start again")
  draw_frames(tab)
  expect view_in(tab, -1) == first
  (x, y) = pixel_in(second, vec2(15, -135))
  expect is_red(tab.color_at(css("#world"), x, y))

  // A window of another size starts afresh.
  tab.resize(570, 680)
  draw_frames(tab)
  (across, down) = pixel_in(view_in(tab, -1), vec2(15, -135))
  expect is_red(tab.color_at(css("#world"), across, down))
}
