import ./drill
import ./footing { Footing, degree }
import ./plots { Plot }
import ./settling

fn grains_in(ground: Ground, first: Int, end: Int) -> Int {
  var count = 0
  for index, cell in ground.cells {
    if cell.is_grain() and first <= index % grid.columns < end { count += 1 }
  }

  count
}

test "a squeeze moves one grain from under the slab to the lawn on that side" (seed: u8) {
  (side, first, end) = each((Side.left, 0, 72), (Side.right, 136, 208))
  before = Plot.meadow.ground()
  var ground = copy before, rng = random.new(seed)
  squeeze_out(edit ground, side, edit rng)
  expect grains_in(ground, 72, 136) == grains_in(before, 72, 136) - 1
  expect grains_in(ground, first, end) == grains_in(before, first, end) + 1
}

test "endless squeezing never shifts the rock or buries any air" {
  before = Plot.marsh.ground()
  var ground = copy before, rng = random.new(1)
  for _ in 0..3000 { squeeze_out(edit ground, :right, edit rng) }
  for index in grid.columns..grid.cell_count {
    expect (ground.cells[index] == :rock) == (before.cells[index] == :rock)
    expect ground.cells[index] != :air or ground.cells[index - grid.columns] == :air
  }
}

// A long game with the waiting left out. In each spell the tower creeps to a lean that it can
// stand, and then the drill may bite near `favorite`, which can dig a deep pit beside the slab.
fn swing_and_dig(edit ground: Ground, favorite: Column, edit rng: Rng) {
  goal = rng.below(16 * degree) - 8 * degree
  side: Side = if goal > Footing.on(ground).lean() { :right } else { :left }
  while (goal - Footing.on(ground).lean()) * grid.sign_of(side) > 0 {
    before = Footing.on(ground).lean()
    squeeze_out(edit ground, side, edit rng)
    expect 50_000 < (Footing.on(ground).lean() - before) * grid.sign_of(side) < 85_000
    settle_quickly(edit ground, edit rng)
  }

  for _ in 0..rng.below(30) {
    wanted = Spot { column: favorite + rng.below(5) - 2, row: rng.below(grid.rows) }
    tip = drill.reachable(ground, Footing.on(ground), wanted) else continue
    if Footing.on(ground).lean().abs() < 8 * degree { ground.bite(tip, 0) }
    settle_quickly(edit ground, edit rng)
  }
}

// Every cavity is due by this tick, and the fastest creep leaves far more ticks for each squeeze.
fn settle_quickly(edit ground: Ground, edit rng: Rng) {
  for _ in 0..4 { settling.settle(edit ground, 400, edit rng) }
}

test "however long the game, each squeeze turns the slab as far, and no soil heaves up to the rig" {
  set_time_limit(240s)
  (plot, favorite) = (each(Plot.meadow, Plot.harbor, Plot.marsh), each(62, 75, 104, 128, 140))
  var ground = plot.ground(), rng = random.new(favorite + Int(plot))
  for _ in 0..40 {
    swing_and_dig(edit ground, favorite, edit rng)

    // The rig is parked from 52.5 grains out, and up to 56 there's only the nose of its tracks.
    for column in 0..grid.columns {
      height = F64(grid.lawn_row - ground.top(column))
      expect height <= max(56.5 - footing.offset_of(column).abs(), 0.0)
    }
  }

  expect ground.cells.count(cell => cell.is_grain()) + ground.spoil.size
    == plot.ground().cells.count(cell => cell.is_grain())
}
