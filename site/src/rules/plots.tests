test "each tower's slab rests at the plot's lean" {
  plot = each(Plot.meadow, Plot.harbor, Plot.marsh)
  slab = Footing.on(plot.ground())
  expect (slab.lean() - plot.lean * 1000).abs() < footing.degree / 4
  expect (slab.depth - 16.0).abs() < 0.1
}

test "each plot has both soils, and no cavity" {
  cells = each(Plot.meadow, Plot.harbor, Plot.marsh).ground().cells
  expect cells.count(cell => cell is :grain(Grain { soil: :sand, .. })) > 500
  expect cells.count(cell => cell is :grain(Grain { soil: :clay, .. })) > 500
  expect not cells.any(cell => cell is :cavity(_))
}

test "lowering the high side eases the lean, and lowering the low side worsens it" {
  (column, change) = each((footing.first_column, -82_600), (footing.end_column - 1, 82_600))
  var ground = Plot.meadow.ground()
  before = Footing.on(ground).lean()
  ground.exchange(Spot { column, row: ground.top(column) }, Spot { column: 0, row: 0 })

  // One grain at the edge turns the slab by 31.5 / 21,840 radians.
  expect (Footing.on(ground).lean() - before - change).abs() < 100
  expect (footing.turn_for_one_grain(column) - change).abs() < 100
}
