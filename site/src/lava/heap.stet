// How a gob lands.
import shading { Vec2 }

import ./field { Field }
import ./gob { Gob, gob_reach, setting_ticks }
import ./skin { Patch }

// The lava that a heap lifts runs off it, and overfills the crust for about this many cells around.
const bracing_reach = 2 * gob_reach

// `gob` is as it was on the stick.
pub data Heap { at: Vec2, gob: Gob, is_in_sea: Bool }

// The units that were still molten once it had landed.
pub fn Heap.molten(self) -> Int {
  if @is_in_sea { 0 } else { @gob.molten() }
}

// A heap's height at `distance` from its middle, where it's 1.
pub fn profile(distance: F32) -> F32 { max(1 - (distance / gob_reach).powi(2), 0).powi(2) }

pub fn land(edit field: Field, point: Vec2) -> Heap {
  grid = field.terrain.grid
  heap = Heap {
    at: point,
    gob: field.rock.gob,
    is_in_sea: field.is_under_water(grid.cell_at(point)),
  }

  cells = grid.cells_near(point, gob_reach)
  weights = cells.map(cell => {
    (profile((grid.point_of(cell) - point).length()) * 1_000_000).to_int_clamped(0)
  })

  (before, land_before) = (field.rock, field.new_land())
  if heap.is_in_sea { field.rock.age_gob(setting_ticks) }
  field.rock.drop(cells, weights)
  field.heaped_land += field.new_land() - land_before
  for cell in cells {
    if field.rock.molten[cell] > before.molten[cell] { field.skin[cell] = Patch.bare(field.now()) }
  }

  if heap.molten() == 0 {
    rises = cells.map(cell => field.rock.solid[cell] - before.solid[cell])
    brace(edit field, point, rises.max() else panic("a heap covers some cells"))
  }

  heap
}

// A heap can't add more than its height to any pressure, so that's what it adds to the strength.
fn brace(edit field: Field, point: Vec2, height: Int) {
  require field.bracing.size == field.skin.size == field.rock.molten.size
  claim field.bracing.size == field.skin.size
  claim identical(field, Field { ..old field, bracing: field.bracing })
  claim every cell in 0..field.skin.size {
    is_braced = field.is_molten(cell) and field.terrain.grid.is_near(cell, point, bracing_reach)
    field.bracing[cell] == (old field.bracing)[cell] + if is_braced { height } else { 0 }
  }

  for cell in 0..field.skin.size {
    is_near = (field.terrain.grid.point_of(cell) - point).length() <= bracing_reach
    if is_near and field.is_molten(cell) { field.bracing[cell] += height }
  }
}
