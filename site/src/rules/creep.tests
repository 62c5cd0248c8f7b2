import ./plots { Plot }

fn grains_in(ground: Ground, first: Int, end: Int) -> Int {
  var count = 0
  for index, cell in ground.cells {
    if cell.is_grain() and first <= index % grid.columns < end { count += 1 }
  }

  count
}

test "a squeeze moves one grain from under the slab to the lawn on that side" (seed: u8) {
  (side, first, end) = each((Side.left, 0, 72), (Side.right, 136, 208))
  before = Plot.meadow.ground()
  var ground = copy before, rng = random.new(seed)
  squeeze_out(edit ground, side, edit rng)
  expect grains_in(ground, 72, 136) == grains_in(before, 72, 136) - 1
  expect grains_in(ground, first, end) == grains_in(before, first, end) + 1
}

test "endless squeezing never shifts the rock or buries any air" {
  before = Plot.marsh.ground()
  var ground = copy before, rng = random.new(1)
  for _ in 0..3000 { squeeze_out(edit ground, :right, edit rng) }
  for index in grid.columns..grid.cell_count {
    expect (ground.cells[index] == :rock) == (before.cells[index] == :rock)
    expect ground.cells[index] != :air or ground.cells[index - grid.columns] == :air
  }
}
