// Fits the map to the stage. The slope runs along the stage's longer side, so on an upright phone
// the map's two axes are swapped, and the lava flows down the screen.
import shading { Vec2, vec2 }

import ./lava/grid { Grid }

// A small screen gets fewer cells, which keeps them large enough to see and spares its battery.
// A large one gets no more than can be painted smoothly.
const fewest_columns = 150
const most_cells: F32 = 33_800
const screen_pixels_per_cell: F32 = 5

pub fn grid_for(stage_size: Vec2) -> Grid {
  (long, short) = (max(stage_size.x, stage_size.y), min(stage_size.x, stage_size.y))
  narrowness = max(short / max(long, 1), 0.34)
  wanted = min(long / screen_pixels_per_cell, (most_cells / narrowness).sqrt())
  columns = wanted.to_int_clamped(fewest_columns)
  rows = (F32(columns) * narrowness).round().to_int_clamped()
  Grid { columns: columns + 1, rows: rows + 1 }
}

// On the stage, the map starts at `origin` and takes up `size`, and a cell is `scale` across.
pub data Camera { origin: Vec2, size: Vec2, scale: F32, is_upright: Bool }

// The whole map shows, as large as fits. If their shapes differ, it has equal margins on two sides.
pub fn Camera.new(grid: Grid, stage_size: Vec2) -> Camera {
  is_upright = stage_size.y > stage_size.x
  extent = swapped_if(is_upright, grid.extent())
  scale = min(stage_size.x / extent.x, stage_size.y / extent.y)
  size = extent * scale
  Camera { origin: (stage_size - size) * 0.5, size, scale, is_upright }
}

pub fn Camera.to_stage(self, point: Vec2) -> Vec2 {
  @origin + swapped_if(@is_upright, point) * @scale
}

pub fn Camera.to_map(self, spot: Vec2) -> Vec2 {
  swapped_if(@is_upright, (spot - @origin) / @scale)
}

fn swapped_if(is_swapped: Bool, point: Vec2) -> Vec2 {
  if is_swapped { vec2(point.y, point.x) } else { point }
}
