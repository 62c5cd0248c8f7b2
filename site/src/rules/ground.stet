// Where every grain is. Other modules can only change a Ground through these methods, so no grain
// is made or lost whatever they do.
import ./grid { Column, Spot }

pub const bucket_count = 8
pub const grains_per_bucket = 60
pub const spoil_limit = bucket_count * grains_per_bucket

pub type Soil = sand | clay

// A grain's id is the index of the cell that it started in.
pub data Grain { id: Int, soil: Soil }

// The room that a grain left when the drill took it, at the tick `opened_at`.
pub data Cavity { left_by: Grain, opened_at: Size }

pub type Cell = air | rock | grain(Grain) | cavity(Cavity)

pub fn Cell.is_grain(self) -> Bool { self is :grain(_) }

// Soil is what can shift: a grain, or a cavity among grains.
pub fn Cell.is_soil(self) -> Bool { self is :grain(_) | :cavity(_) }

// `spoil` is the grains in the buckets, in the order that they were taken. `first_cells` is the
// ground as it began, which only the proofs keep.
pub type Ground {
  pub readonly cells: List<Cell>,
  pub readonly spoil: List<Grain>,
  pub readonly starting_count: Int,
  pub readonly first_cells: ProofOnly<List<Cell>>,
} where cells.size == grid.cell_count and spoil.size <= spoil_limit
  claim @cells.count(Cell.is_grain) + @spoil.size == @starting_count
  claim @starting_count == @first_cells.count(Cell.is_grain)
  // Each grain that it began with is still there exactly once, as itself, and there are no others.
  claim every grain: Grain {
    @cells.count_of(:grain(grain)) + @spoil.count_of(grain) == Int(began_in(@first_cells, grain))
  }

  // The rock never moves.
  claim @first_cells.size == @cells.size
  claim every index, cell in @cells { (cell == :rock) == (@first_cells[index] == :rock) }

spec fn began_in(cells: [Cell], grain: Grain) -> Bool {
  0 <= grain.id < cells.size and cells[grain.id] == :grain(grain)
}

pub fn Ground.new(take cells: List<Cell>) -> Ground {
  require cells.size == grid.cell_count
  proved require every index, cell in cells {
    if cell is :grain(grain) { grain.id == index }
  }

  claim result.cells == cells and result.first_cells == cells and result.spoil.is_empty()

  Ground {
    starting_count: cells.count(Cell.is_grain),
    first_cells: proof_only(cells),
    cells,
    spoil: [],
  }
}

pub fn Ground.at(self, spot: Spot) -> Cell { @cells[spot.index()] }

pub fn Ground.has_room_for_spoil(self) -> Bool { @spoil.size < spoil_limit }

// The first row of a column that isn't open air.
pub fn Ground.top(self, column: Column) -> Int {
  claim 0 <= result <= grid.rows
  claim every spot: Spot {
    if spot.column == column and spot.row < result { @at(spot) == :air }
  }

  claim every spot: Spot {
    if spot.column == column and spot.row == result { @at(spot) != :air }
  }

  for row in 0..grid.rows {
    if @at(Spot { column, row }) is not :air { return row }
  }

  grid.rows
}

// Whether two states of the ground have the same buckets, and count from the same start.
pub spec fn has_same_books(a: Ground, b: Ground) -> Bool {
  a.spoil == b.spoil and a.first_cells == b.first_cells
}

// How many cells have this very cavity in them, wherever it has moved to.
pub spec fn Ground.count_of(self, cavity: Cavity) -> Int { @cells.count_of(:cavity(cavity)) }

// Things may have changed places, but no grain was taken, and no cavity opened or closed.
pub spec fn has_only_shifted(before: Ground, after: Ground) -> Bool {
  has_same_books(before, after)
    and (every cavity: Cavity { after.count_of(cavity) == before.count_of(cavity) })
}

// Every movement of the ground is made of these exchanges.
pub fn Ground.exchange(edit self, a: Spot, b: Spot) {
  proved require @at(a) != :rock and @at(b) != :rock
  claim has_only_shifted(old self, self)
  claim @at(a) == old @at(b) and @at(b) == old @at(a)

  @cells.swap(a.index(), b.index())
}

// A cavity that has reached the surface becomes open air. Any other cell is left as it is.
pub fn Ground.vent(edit self, spot: Spot) {
  claim has_same_books(self, old self)
  claim @at(spot) == if old @at(spot) is :cavity(_) { Cell.air } else { old @at(spot) }

  if @at(spot) is :cavity(_) { @cells[spot.index()] = :air }
}

// The drill's tip covers its own cell and the four that touch it.
pub fn is_at_tip(spot: Spot, tip: Spot) -> Bool {
  spec across = spot.column - tip.column
  spec down = spot.row - tip.row
  claim result == ((across == 0 and -1 <= down <= 1) or (down == 0 and -1 <= across <= 1))

  (spot.column - tip.column).abs() + (spot.row - tip.row).abs() <= 1
}

// Where the grains are that a bite would take, in its own order. That matters if the buckets have
// no room for them all.
pub fn Ground.would_take(self, tip: Spot) -> List<Spot> {
  var spots = List<Spot>()
  for (across, down) in [(0, 0), (-1, 0), (1, 0), (0, -1), (0, 1)] {
    spot = grid.spot_at(tip.column + across, tip.row + down) else continue
    if @at(spot).is_grain() and @spoil.size + spots.size < spoil_limit { spots.push(spot) }
  }

  spots
}

// Moves the grains at the drill's tip to the buckets, while there's room in them.
pub fn Ground.bite(edit self, tip: Spot, now: Size) {
  claim every spot: Spot { is_at_tip(spot, tip) or @at(spot) == (old self).at(spot) }
  claim if @has_room_for_spoil() {
    every spot: Spot { not (is_at_tip(spot, tip) and @at(spot).is_grain()) }
  }

  claim has_only_taken_from(tip, old self, self) and has_taken_all_at(tip, old self, self)

  // It takes the very grains that were foreseen.
  spec foreseen = (old self).would_take(tip)
  claim @spoil.size == old @spoil.size + foreseen.size
  claim every k, spot in foreseen { (old self).at(spot) == :grain(@spoil[old @spoil.size + k]) }

  // Each grain that's taken leaves one cavity, dated now, and no other cavity opens or closes.
  claim every cavity: Cavity {
    @count_of(cavity)
      == (old self).count_of(cavity)
        + if cavity.opened_at == now {
          @spoil.count_of(cavity.left_by) - (old @spoil).count_of(cavity.left_by)
        } else {
          0
        }
  }

  @take_grain(tip.column, tip.row, now)
  @take_grain(tip.column - 1, tip.row, now)
  @take_grain(tip.column + 1, tip.row, now)
  @take_grain(tip.column, tip.row - 1, now)
  @take_grain(tip.column, tip.row + 1, now)
}

// The buckets have kept what they had, and have gained at most five grains, each of which was at
// the tip.
pub spec fn has_only_taken_from(tip: Spot, before: Ground, after: Ground) -> Bool {
  after.first_cells == before.first_cells
    and before.spoil.size <= after.spoil.size <= before.spoil.size + 5
    and (every k, grain in before.spoil { after.spoil[k] == grain })
    and (every k in before.spoil.size..after.spoil.size { was_at_tip(after.spoil[k], tip, before) })
}

// Every grain that was at the tip is now in the buckets, unless they're full.
pub spec fn has_taken_all_at(tip: Spot, before: Ground, after: Ground) -> Bool {
  after.spoil.size == 480
    or (every spot: Spot {
      if is_at_tip(spot, tip) and before.at(spot) is :grain(grain) { after.spoil.has(grain) }
    })
}

spec fn was_at_tip(grain: Grain, tip: Spot, ground: Ground) -> Bool {
  any spot: Spot { is_at_tip(spot, tip) and ground.at(spot) == :grain(grain) }
}

fn Ground.take_grain(edit self, column: Int, row: Int, now: Size) {
  spot = grid.spot_at(column, row) else return
  :grain(grain) = @at(spot) else return
  if not @has_room_for_spoil() { return }
  @spoil.push(grain)
  @cells[spot.index()] = :cavity(Cavity { left_by: grain, opened_at: now })
}
