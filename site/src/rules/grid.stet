// The grid that the ground is laid out on. A cell is the size of one grain, and rows run downward.

pub const columns = 208
pub const rows = 56
pub const cell_count = columns * rows

// The tower stands over the line between this column and the one before it.
pub const middle = columns / 2

// The lawn begins at this row, which leaves room above it for ground that heaves.
pub const lawn_row = 10

pub type Column = Int where 0 <= it < columns
pub type Row = Int where 0 <= it < rows
pub data Spot { column: Column, row: Row }

pub type Side = left | right

pub table sign_of(side: Side) -> Int {
  :left  => -1
  :right => 1
}

// This is none outside the grid.
pub fn spot_at(column: Int, row: Int) -> Spot? {
  Spot { column: try Column.of(column), row: try Row.of(row) }
}

// Cells are numbered along each row in turn.
pub fn Spot.index(self) -> Int { @row * columns + @column }

// The claims about the ground find its cells by their spots, so none may be shared or left out.
pub proof fn each_cell_has_one_spot(spot: Spot, index: Int) {
  require 0 <= index < cell_count
  claim (spot.index() == index) == (spot == spot_of(index))
}

pub fn spot_of(index: Int) -> Spot {
  require 0 <= index < cell_count

  Spot { column: index % columns, row: index / columns }
}

pub fn Spot.side(self) -> Side {
  if @column < middle { :left } else { :right }
}
