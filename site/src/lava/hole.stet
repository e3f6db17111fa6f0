// A hole in the crust, where bare lava wells up until it heals.
import shading { Vec2, sin, smoothstep }

import ./field { Field, tick_seconds, ticks_per_second }
import ./grid { Grid }
import ./skin { Patch }

// Lava rolls out over the crust around a hole, at up to `welling_speed` cells a second.
pub table Cause | radius: F32 | open_ticks: Int          | welling_speed: F32 {
  vent          | 4           | 1                        | 2.5
  breakout      | 2.8         | ticks_per_second * 5 / 3 | 0.5
  poke          | 3.4         | ticks_per_second * 3     | 2
}

pub data Hole { cell: Int, cause: Cause, opened_at: Int }

pub fn Hole.is_open(self, ticks: Int) -> Bool { ticks - @opened_at < @cause.open_ticks }

pub spec fn Hole.covers(self, grid: Grid, cell: Int) -> Bool {
  grid.is_near(cell, grid.point_of(@cell), @cause.radius)
}

pub fn bare(edit field: Field, hole: Hole) {
  // It changes only the skin over molten rock, within the hole's radius.
  claim identical(field, Field { ..old field, skin: field.skin })
  claim field.skin.size == old field.skin.size
  claim every cell in 0..field.skin.size {
    identical(field.skin[cell], (old field.skin)[cell])
      or (field.is_molten(cell) and hole.covers(field.terrain.grid, cell))
  }

  grid = field.terrain.grid
  (center, radius) = (grid.point_of(hole.cell), hole.cause.radius)
  for cell in grid.cells_near(center, radius) {
    if not field.is_molten(cell) { continue }
    share = 0.5 * smoothstep(radius, 0.5, (grid.point_of(cell) - center).length())
    field.skin[cell] = field.skin[cell].blend(Patch.bare(field.now()), share)
  }
}

// Adds one tick's welling from the hole to how far the lava in each cell has moved.
pub fn well_up(edit drift: [Vec2], field: Field, hole: Hole) {
  grid = field.terrain.grid
  (center, radius) = (grid.point_of(hole.cell), hole.cause.radius)
  for cell in grid.cells_near(center, radius * 3) {
    if not field.is_molten(cell) { continue }
    away = grid.point_of(cell) - center
    unevenness = 1 + 0.8 * sin(away.y.atan2(away.x) * F32(1 + hole.cell % 3) + F32(hole.cell))
    speed = hole.cause.welling_speed * unevenness * smoothstep(radius * 3, radius, away.length())
    drift[cell] += away.normalize_or_zero() * (speed * tick_seconds)
  }
}
