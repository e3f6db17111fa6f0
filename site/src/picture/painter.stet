// Turns an eruption into pixels. It works out how each cell looks, and blends those looks across
// the square of pixels that lies between each four cells.
import shading { Rgb, vec2 }

import ./ground { paint_ground }
import ./image { Image, pixels_per_cell, to_byte }
import ./sea { under_water, wave_height }
import ./texture { Texture }
import /site/src/lava/cooling { surge }
import /site/src/lava/field { Field }
import /site/src/lava/terrain { Terrain }

// What surrounds the lava at a cell.
data Setting { height: F32 = 0, surge: F32 = 0 }
Setting is vector

pub type Painter {
  clouds: Texture,
  ground: Image,
  // There are four bytes for each pixel, as a canvas wants them.
  pub readonly pixels: List<u8>,
}

pub fn Painter.new(terrain: Terrain, seed: u32) -> Painter {
  clouds = Texture.clouds()
  ground = paint_ground(terrain, clouds, seed)
  var pixels = List.filled(ground.colors.size * 4, u8(255))
  for pixel, color in ground.colors { put(edit pixels, pixel, color) }
  Painter { clouds, ground, pixels }
}

// Repaints the squares that may have changed.
pub fn Painter.paint(edit self, field: Field) {
  grid = field.terrain.grid
  settings = List.filled_by(grid.size(), cell => setting_at(field, cell))
  for row in 0..grid.rows - 1 {
    for column in 0..grid.columns - 1 {
      cell = row * grid.columns + column
      corners = [cell, cell + 1, cell + grid.columns, cell + grid.columns + 1]
      if corners.all(corner => settings[corner].height > wave_height) { continue }
      @paint_square(column, row, corners, settings, field.now())
    }
  }
}

fn setting_at(field: Field, cell: Int) -> Setting {
  height = F32(field.surface(cell))
  Setting { height, surge: surge(field.terrain.grid.point_of(cell), field.now()) }
}

fn Painter.paint_square(
  edit self,
  column: Int,
  row: Int,
  corners: [Int; 4],
  settings: [Setting],
  now: F32,
) {
  for down in 0..pixels_per_cell {
    south = F32(down) / F32(pixels_per_cell)
    left = settings[corners[0]] * (1 - south) + settings[corners[2]] * south
    right = settings[corners[1]] * (1 - south) + settings[corners[3]] * south
    for across in 0..pixels_per_cell {
      setting = left + (right - left) * (F32(across) / F32(pixels_per_cell))
      (x, y) = (column * pixels_per_cell + across, row * pixels_per_cell + down)
      pixel = y * @ground.width + x
      spot = vec2(F32(x), F32(y))
      color = under_water(@ground.colors[pixel], setting.height, setting.surge, @clouds, spot, now)
      put(edit @pixels, pixel, color)
    }
  }
}

inline fn put(edit pixels: [u8], pixel: Int, color: Rgb) {
  pixels[pixel * 4] = to_byte(color.r)
  pixels[pixel * 4 + 1] = to_byte(color.g)
  pixels[pixel * 4 + 2] = to_byte(color.b)
}
