// The ground before any lava: a shallow valley that runs from the vent down to the sea.
// Heights are in the units of the ledger, since a unit of rock raises its cell by one.
import shading { Vec2, smoothstep, vec2 }
import extra/perlin { Noise }
import ./grid { Grid }

pub const sea_level = 0

// The ground falls by this much from one cell to the next.
const land_slope = 45.0
const seabed_slope = 180.0

// The seabed gets steeper by this much with each cell, so that the bay is slow to fill.
const seabed_steepening = 10.0

const hummock_height = 750.0
const cone_height = 70_000.0
const apron_height = 9000.0
pub const cone_radius: F32 = 27
const valley_depth = 5000.0

// The share of the map that's west of the shore.
const land_share = 0.68

pub data Terrain { grid: Grid, bed: List<Int>, vent: Int }

pub fn Terrain.generate(grid: Grid, seed: u32) -> Terrain {
  vent = grid.cell_at(vec2(F32(grid.columns) * 0.11, F32(grid.rows) * 0.5))
  bed = List.filled_by(grid.size(), cell => {
    cone = cone_at(grid.point_of(cell) - grid.point_of(vent), seed)
    (height_of(grid, cell, seed) + cone).to_int_clamped()
  })

  Terrain { grid, bed, vent }
}

fn height_of(grid: Grid, cell: Int, seed: u64) -> F64 {
  point = grid.point_of(cell).to_f64()
  (length, breadth) = (F64(grid.columns), F64(grid.rows))
  bays = Noise { grid_spacing: 90.0, seed, octaves: 3, gain: 0.4 }.sample(point.x, point.y)
  hummocks = Noise { grid_spacing: 38.0, seed: seed + 1, octaves: 2 }.sample(point.x, point.y)
  inland = length * (land_share + 0.05 * bays) - point.x
  slope = if inland > 0.0 { land_slope } else { seabed_slope - inland * seabed_steepening }
  off_middle = (point.y / breadth * 2.0 - 1.0).abs()
  walls = valley_depth * off_middle.powi(3) * (1.0 - 0.6 * point.x / length)

  // Hummocks fade toward the shore, where their hollows would be below the sea.
  inland * slope + walls + hummocks * min(hummock_height, inland.abs() * land_slope * 0.6)
}

// A cone of cinders rings the vent, with a winding breach on its downhill side.
fn cone_at(from_vent: Vec2, seed: u64) -> F64 {
  noise = Noise { grid_spacing: 16.0, seed, octaves: 3 }
  wobble = F32(noise.sample(F64(from_vent.x), F64(from_vent.y))) * 1.5
  distance = from_vent.length() + wobble
  ring = min(smoothstep(3, 14, distance), smoothstep(cone_radius, 4, distance))
  breach = smoothstep(14, 3, (from_vent.y + wobble).abs()) * smoothstep(-3, 3, from_vent.x)
  apron = smoothstep(cone_radius * 2.6, -cone_radius * 0.5, from_vent.length())
  cone_height * F64(ring * (1 - breach)) + apron_height * F64(apron)
}
