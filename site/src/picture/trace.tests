import ../rules/ground { Soil }
import ./sketch { color_on, visible_places }

// A chart on which each tick takes ten units of paper, so that its marks don't touch.
fn roomy(entries: [Entry]) -> Chart { Chart { entries, ahead: [], tick_length: 10 } }

test "each bite is a dot at its own lean and time, yellow for sand and red for clay" {
  entries = [
    Entry { lean: 5 * degree, bite: :clay },
    Entry { lean: 2 * degree },
    Entry { lean: -degree, bite: :sand },
    Entry { lean: -5 * degree, bite: :clay },
  ]
  var sketch = Sketch()
  roomy(entries).sketch_bites(edit sketch)
  expect color_on(sketch, vec2(28, 30)) == srgb(0xb04830)
  expect color_on(sketch, vec2(11.2, 20)) is none
  expect color_on(sketch, vec2(-5.6, 10)) == srgb(0xf0b428)
  expect color_on(sketch, vec2(-28, 0)) == srgb(0xb04830)
}

test "however the dots crowd, a bite of clay is never under yellow, and a lone one is wholly red" (
  bites: [(Soil?, i8); 8],
) {
  entries = bites.map(((bite, lean)) => Entry { lean: Int(lean) * 3_000, bite })
  chart = Chart { entries, ahead: [], tick_length: each(F32(0.01), F32(0.4)) }
  var sketch = Sketch()
  chart.sketch_bites(edit sketch)
  is_lone = entries.count(entry => entry.bite == :clay) == 1
  for tick, entry in entries {
    if entry.bite != :clay { continue }
    for offset in [vec2(0, 0), vec2(1.3, 0), vec2(-1.3, 0), vec2(0, 1.3), vec2(0, -1.3)] {
      // The rim of another red dot may cross it.
      color = color_on(sketch, chart.point(tick) + offset)
      expect color == clay or (color == ink and not is_lone)
    }
  }
}

test "the line runs through every lean of a short history, with today at the pen" (
  leans: [i8; 12],
) {
  entries = leans.map(lean => Entry { lean: Int(lean) * degree / 16 })
  var sketch = Sketch()
  roomy(entries).sketch_line(edit sketch)
  for tick, lean in leans {
    at = vec2(F32(lean) * 0.35, F32(11 - tick) * 10)
    expect color_on(sketch, at) == ink and color_on(sketch, at - vec2(at.x + 50, 0)) is none
  }
}

test "weights are a band on their own side, as wide as the stack, for as long as they were on" {
  entries = [0, -2, -2, -6, 0, 0, 1, 1].map(weights => Entry { lean: 0, weights })
  var sketch = Sketch()
  roomy(entries).sketch_weights(edit sketch)

  // The band grows inward from 8°, by 1.1 units for each weight. This reads it between the ticks.
  widths = [65, 55, 45, 35, 25, 15, 5].map(y => {
    steps = [0, 1, 2, 3, 4, 5, 6].map(step => 44.25 - F32(step) * 1.1)
    (
      steps.count(x => color_on(sketch, vec2(-x, F32(y))) == lead),
      steps.count(x => color_on(sketch, vec2(x, F32(y))) == lead),
    )
  })

  expect widths == [(0, 0), (2, 0), (2, 0), (6, 0), (0, 0), (0, 0), (0, 1)]
}

test "the paper is green within half a degree, and red from 8° to either side" {
  side = F32(each(-1, 1))
  var sketch = Sketch()
  roomy([Entry { lean: 0 }]).sketch_ruling(edit sketch, 100)
  colors = [0.49, 0.51, 7.99, 8.01].map(lean => color_on(sketch, vec2(F32(lean) * 5.6 * side, 30)))
  expect colors == [some(safe_band), none, none, some(danger_band)]
}

test "the pen is where the line ends, to either side" {
  lean = each(-7, 3) * degree
  var sketch = Sketch()
  sketch_pen(edit sketch, Pendulum(F32(footing.radians(lean))))
  point = roomy([Entry { lean }]).point(0)
  expect [-1, 0, 1].filter(x => color_on(sketch, point + vec2(F32(x), -0.5)) is not none) == [0]
}

test "a long history keeps its ends and its briefest swings, in a few hundred points" {
  var entries = List.filled(100_000, Entry { lean: 5 })
  entries[777].lean = 9
  entries[778].lean = -9
  ticks = turning_ticks(entries)
  expect ticks.first() == 0 and ticks.last() == 99_999 and ticks.size <= 602
  expect ticks.has(777) and ticks.has(778) and ticks == ticks.sorted()
}

expect turning_ticks([Entry { lean: 0 }]).all(tick => tick == 0)

test "a survey is dashed from today to its end, on the history's scales" {
  // Each tick takes a tenth of a unit, and the lean goes from 2° right to 3° left.
  entries = List.filled(50, Entry { lean: 2 * degree })
  ahead: List<Lean> = List.filled_by(500, k => 2 * degree - (k + 1) * degree / 100)
  var sketch = Sketch()
  Chart { entries, ahead, tick_length: 0.1 }.sketch_survey(edit sketch)
  is_inked =
    List.filled_by(501, k => color_on(sketch, vec2(11.2 - F32(k) * 0.056, F32(k) * -0.1)) == ink)
  expect is_inked[500] and is_inked[..35].has(true)

  // The line is 57 units long, which is room for eight dashes.
  expect List.filled_by(500, k => not is_inked[k] and is_inked[k + 1]).count(starts => starts) == 8
  expect visible_places(sketch)
    .all(at => -50 < at.y < 0 and (at.x - 11.2 - at.y * 0.56).abs() < 0.01)
}

test "with no survey there are no dashes, and one tick of a survey is a dot" {
  ahead: List<Lean> = List.filled(each(0, 1), 0)
  var sketch = Sketch()
  Chart { entries: [Entry { lean: 0 }], ahead, tick_length: 0.1 }.sketch_survey(edit sketch)
  expect visible_places(sketch).size == ahead.size
}

test "the paper has room for the whole history and the whole survey" {
  entries = List.filled(each(1, 700, 50_000), Entry { lean: 0 })
  ahead: List<Lean> = List.filled(each(0, 1, 1200), 0)
  chart = Chart.fitted(entries, ahead, 120)
  expect chart.top() + 23 < chart.y_of(entries.size - 1 + ahead.size)
  expect chart.y_of(0) < chart.top() + 117
}
