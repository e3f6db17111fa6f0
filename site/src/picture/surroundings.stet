// What's at and around each cell, to paint it with: lava, the light that it gives off, or the sea.
import shading { saturate }

import ./blur { blurred }
import ./sea { wave_height }
import /site/src/lava/cooling { wave_at }
import /site/src/lava/field { Field }

// Lava that's thinner than this only part fills its cell, which lets a front creep smoothly.
const covering_depth: F32 = 900

// Any less light than this can't be seen.
const faintest_light: F32 = 0.002

pub data Surroundings { cover: F32, firelight: F32, height: F32, wave: F32 }
pub Surroundings is vector

pub fn Surroundings.has_lava(self) -> Bool { @cover > 0.01 }

pub fn Surroundings.is_plain(self) -> Bool {
  not @has_lava() and @firelight == 0 and @height > wave_height
}

pub fn surroundings_of(field: Field) -> List<Surroundings> {
  grid = field.terrain.grid
  filled = field.rock.molten.map(units => saturate(F32(units) / covering_depth))
  cover = blurred(blurred(filled, grid, 1), grid, 1)
  heat = List.filled_by(grid.size(), cell => filled[cell] * saturate(field.skin[cell].warmth - 0.1))
  firelight = blurred(blurred(heat, grid, 4), grid, 7)
  heights = blurred(List.filled_by(grid.size(), cell => F32(field.surface(cell))), grid, 1)
  List.filled_by(grid.size(), cell => Surroundings {
    cover: cover[cell],
    firelight: max(firelight[cell] - faintest_light, 0),
    height: heights[cell],
    wave: if heights[cell] < 4 * wave_height {
      wave_at(grid.point_of(cell), field.now())
    } else {
      0
    },
  })
}
