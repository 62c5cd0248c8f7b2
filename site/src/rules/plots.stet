// The three towers, and the ground that each one stands on.
import shading { noise, vec2 }
import ./footing { Footing }
import ./grid { Spot }
import ./ground { Cell, Grain, Ground, Soil }

// `lean` is in thousandths of a degree. The greater the `softness`, the faster a tower creeps.
pub table Plot | title: Str | lean: Int | softness: Int {
  meadow       | "Meadow"   | 5_000     | 8
  harbor       | "Harbor"   | -5_600    | 14
  marsh        | "Marsh"    | 6_400     | 30
}

const foundation_depth = 6

pub fn Plot.ground(self) -> Ground {
  slab = Footing.tilted(F64(grid.lawn_row + foundation_depth), @lean * 1000)
  Ground(List.filled_by(grid.cell_count, index => @cell_at(grid.spot_of(index), slab)))
}

fn Plot.cell_at(self, spot: Spot, slab: Footing) -> Cell {
  is_beneath = footing.is_beneath(spot.column)
  surface = if is_beneath { slab.underside(spot.column).round() } else { F64(grid.lawn_row) }
  if F64(spot.row) < surface { return :air }

  (x, depth) = (F32(footing.offset_of(spot.column)), F32(spot.row - grid.lawn_row))
  if depth >= bedrock_depth(x) { return :rock }
  :grain(Grain { id: spot.index(), soil: @soil_at(x, depth) })
}

// The soil fills a basin in the rock. `x` is measured from the tower, and depths from the lawn.
pub fn bedrock_depth(x: F32) -> F32 {
  (42 + noise(vec2(x * 0.09, 3)) * 3.5) * (1 - (x / F32(grid.middle)).powi(6))
}

fn Plot.soil_at(self, x: F32, depth: F32) -> Soil {
  // The layers wander a little, and have sagged under the tower's weight.
  wander = noise(vec2(x * 0.045 + F32(Int(self)) * 7, depth * 0.05)) * 7 - 3.5
  layer = depth + wander - 3 * (-(x / 42).powi(2)).exp()
  is_sand = match self {
    :meadow => layer < 13.5 or 29 < layer < 34
    :harbor => layer < 4 or is_in_lens(x, layer, 21, 19, 13) or is_in_lens(x, layer, -48, 27, 26)
    :marsh => layer < 2.5 or 31 < layer + x * 0.06 < 32.8 or is_in_lens(x, layer, 62, 17, 19)
  }

  if is_sand { :sand } else { :clay }
}

// A lens is a flat pocket of sand that a river left in the clay.
fn is_in_lens(x: F32, layer: F32, center_x: F32, center_layer: F32, half_length: F32) -> Bool {
  vec2(x - center_x, (layer - center_layer) * 5.5).length() < half_length
}
