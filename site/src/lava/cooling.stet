// How lava sets: slowly where it lies still under a crust, and quickly where the sea reaches it.
import shading { Vec2, sin, smoothstep }

import ./bracing
import ./field { Field, tick_seconds }

// These are the units that set in one cell in one tick.
const still_setting: F32 = 4
const quenched_setting: F32 = 40

// Lava that moves this many cells in a second keeps its tube open.
const scouring_speed: F32 = 1.6

// Under a wave, skin cools this many times faster than in the air.
const quenched_cooling: F32 = 4

// How hard the sea is washing over a point, from 0 between waves to 1 at a crest.
pub fn wave_at(point: Vec2, now: F32) -> F32 {
  bend = sin(point.y * 0.07) * 1.3 + point.y * 0.03
  smoothstep(0.2, 1, sin(now * 1.6 + point.x * 0.17 + bend))
}

pub fn touches_sea(field: Field, cell: Int) -> Bool {
  field.is_under_water(cell)
    or field.terrain.grid.neighbors(cell).any(other => field.is_under_water(other))
}

// Cools a cell whose lava moves at `speed` for one tick, and returns how hard the sea quenched it.
pub fn cool(edit field: Field, cell: Int, speed: F32) -> F32 {
  is_wet = field.is_molten(cell) and touches_sea(field, cell)
  quench = if is_wet { wave_at(field.terrain.grid.point_of(cell), field.now()) } else { 0 }
  field.skin[cell].cool(tick_seconds * (1 + quench * (quenched_cooling - 1)))

  stillness = if field.skin[cell].is_crust() { smoothstep(scouring_speed, 0, speed) } else { 0 }
  soaking = if field.is_under_water(cell) and field.skin[cell].is_crust() { 1 } else { quench }
  units = stillness * still_setting + soaking * quenched_setting
  field.rock.set(cell, units.round().to_int_clamped(0))

  // This is the last thing that a tick does to a cell's lava, so any that will go has gone by now.
  bracing.end_if_lava_has_gone(edit field, cell)
  quench
}
