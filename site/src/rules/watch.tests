fn watched(ticks: Int, entry_at: fn(Int) -> Entry) -> Watch {
  var watch = Watch(entry_at(0))
  for tick in 1..ticks { watch.record(entry_at(tick)) }
  watch
}

test "a still tower at the very limit is safe after 21 days, and not a tick sooner" {
  lean = each(-500_000, 0, 500_000)
  expect not watched(419, _ => Entry { lean }).is_safe()
  expect watched(420, _ => Entry { lean }).is_safe()
}

test "a still tower that leans too far is never safe" {
  lean = each(-500_001, 500_001)
  expect not watched(1000, _ => Entry { lean }).is_safe()
}

test "an upright tower isn't safe while it's moving" {
  direction = each(-1, 1)
  expect watched(500, tick => Entry { lean: tick * 500 * direction }).is_safe()
  expect not watched(500, tick => Entry { lean: tick * 501 * direction }).is_safe()
}

test "a weight, a bite or a lurch takes the verdict back, and the watch starts again" {
  upset =
    each(Entry { lean: 0, weights: -1 }, Entry { lean: 0, bite: :clay }, Entry { lean: 20_000 })
  var watch = watched(500, _ => Entry { lean: 0 })
  watch.record(upset)
  expect not watch.is_safe() and watch.calm_ticks == 0
}
