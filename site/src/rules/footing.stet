// How the tower's foundation, a rigid slab, rests on the uneven columns of grains beneath it.
import ./grid { Column }
import ./ground { Ground }

pub const half_width = 32
pub const first_column = grid.middle - half_width
pub const end_column = grid.middle + half_width

// Leans are whole numbers of millionths of a degree, and are positive to the right.
pub const degree = 1_000_000
const radian = 57_295_780.0

// No ground that fits on the grid could tilt the slab this far, so sums of leans can't overflow.
pub type Lean = Int where -400 * degree <= it <= 400 * degree

// The sum of the squares of the columns' offsets, which is how strongly the bed resists turning.
const spread = F64(half_width * (4 * half_width * half_width - 1)) / 6.0

// The underside of the slab is a straight line. It's at the row `depth` in the middle, and drops by
// `slope` rows with each column to the right.
pub data Footing { depth: F64, slope: F64 }

// Each column pushes back like a spring, so the slab settles on the line that fits their tops best.
pub fn Footing.on(ground: Ground) -> Footing {
  claim -6.0 <= result.slope <= 6.0

  var total = 0.0, moment = 0.0
  for column in first_column..end_column {
    invariant moment.abs() <= F64(column - first_column) * 1800.0

    (top, offset) = (F64(ground.top(column)), offset_of(column))
    total += top
    moment += top * offset
  }

  Footing { depth: total / F64(2 * half_width), slope: moment / spread }
}

// The slope is small enough to stand for its angle.
pub fn Footing.tilted(depth: F64, lean: Int) -> Footing { Footing { depth, slope: radians(lean) } }

pub fn Footing.lean(self) -> Int {
  claim if -6.0 <= @slope <= 6.0 { -350 * degree <= result <= 350 * degree }

  (@slope * radian).to_int_clamped()
}

pub fn Footing.underside(self, column: Column) -> F64 { @depth + @slope * offset_of(column) }

// How the lean changes when a column loses one grain.
pub fn turn_for_one_grain(column: Column) -> Int {
  claim -degree <= result <= degree

  if is_beneath(column) { (offset_of(column) / spread * radian).to_int_clamped() } else { 0 }
}

pub fn is_beneath(column: Int) -> Bool { first_column <= column < end_column }

pub fn radians(lean: Int) -> F64 { F64(lean) / radian }

// How far the center of a column is to the right of the tower's.
pub fn offset_of(column: Int) -> F64 { F64(column - grid.middle) + 0.5 }
