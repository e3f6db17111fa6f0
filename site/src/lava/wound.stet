// A hole in the crust, where bare lava wells up until it heals.
import shading { Vec2, smoothstep }

import ./field { Field, tick_seconds, ticks_per_second }
import ./skin { Patch }

const open_ticks = ticks_per_second * 3 / 2
const radius: F32 = 3

// Lava rolls out over the crust around the hole, at up to this many cells a second.
const welling_speed: F32 = 2.5
const welling_radius: F32 = 9

pub data Wound { cell: Int, opened_at: Int }

pub fn Wound.is_open(self, ticks: Int) -> Bool { ticks - @opened_at < open_ticks }

pub fn bare(edit field: Field, hole: Int) {
  grid = field.terrain.grid
  center = grid.point_of(hole)
  for cell in grid.cells_near(center, radius) {
    if not field.is_molten(cell) { continue }
    share = 0.5 * smoothstep(radius, 0.5, (grid.point_of(cell) - center).length())
    field.skin[cell] = field.skin[cell].blend(Patch.bare(field.now()), share)
  }
}

// Adds one tick's welling from the hole to how far the lava in each cell has moved.
pub fn well_up(edit drift: [Vec2], field: Field, hole: Int) {
  grid = field.terrain.grid
  center = grid.point_of(hole)
  for cell in grid.cells_near(center, welling_radius) {
    if not field.is_molten(cell) { continue }
    away = grid.point_of(cell) - center
    speed = welling_speed * smoothstep(welling_radius, radius, away.length())
    drift[cell] += away.normalize_or_zero() * (speed * tick_seconds)
  }
}
