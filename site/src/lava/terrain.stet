// The ground before any lava: a shallow valley that runs from the vent down to the sea.
// Heights are in the units of the ledger, since a unit of rock raises its cell by one.
import shading { vec2 }
import extra/perlin { Noise }
import ./grid { Grid }

pub const sea_level = 0

// These are the drops from one cell to the next.
const land_slope = 60.0
const seabed_slope = 260.0

const hummock_height = 950.0
const valley_depth = 5000.0

// The share of the map that's west of the shore.
const land_share = 0.68

pub data Terrain { grid: Grid, bed: List<Int>, vent: Int }

pub fn Terrain.generate(grid: Grid, seed: u32) -> Terrain {
  bed = List.filled_by(grid.size(), cell => height_of(grid, cell, seed).to_int_clamped())
  vent = grid.cell_at(vec2(F32(grid.columns) * 0.14, F32(grid.rows) * 0.5))
  Terrain { grid, bed, vent }
}

fn height_of(grid: Grid, cell: Int, seed: u64) -> F64 {
  point = grid.point_of(cell).to_f64()
  (length, breadth) = (F64(grid.columns), F64(grid.rows))
  bays = Noise { grid_spacing: 90.0, seed, octaves: 3, gain: 0.4 }.sample(point.x, point.y)
  hummocks = Noise { grid_spacing: 38.0, seed: seed + 1, octaves: 2 }.sample(point.x, point.y)
  inland = length * (land_share + 0.05 * bays) - point.x
  slope = if inland > 0.0 { land_slope } else { seabed_slope }
  off_middle = (point.y / breadth * 2.0 - 1.0).abs()
  walls = valley_depth * off_middle.powi(3) * (1.0 - point.x / length)
  inland * slope + walls + hummock_height * hummocks
}
