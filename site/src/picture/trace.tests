test "a long history keeps its ends and its briefest swings, in a few hundred points" {
  var readings = List.filled(100_000, Reading { lean: 5 })
  readings[777].lean = 9
  readings[778].lean = -9
  ticks = turning_ticks(readings)
  expect ticks.first() == 0 and ticks.last() == 99_999 and ticks.size <= 602
  expect ticks.has(777) and ticks.has(778) and ticks == ticks.sorted()
}

expect turning_ticks([Reading { lean: 0 }]).all(tick => tick == 0)
