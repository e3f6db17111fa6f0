// How a gob lands.
import shading { Vec2 }

import ./cooling { new_land }
import ./field { Field }
import ./gob { Gob, gob_reach, setting_ticks }
import ./skin { Patch }

// `gob` is as it was on the stick.
pub data Heap { at: Vec2, gob: Gob, is_in_sea: Bool }

// The units that were still molten once it had landed.
pub fn Heap.molten(self) -> Int {
  if @is_in_sea { 0 } else { @gob.molten() }
}

// A heap's height at `distance` from its middle, where it's 1.
pub fn profile(distance: F32) -> F32 { max(1 - (distance / gob_reach).powi(2), 0).powi(2) }

pub fn land(edit field: Field, point: Vec2) -> Heap {
  grid = field.terrain.grid
  heap = Heap {
    at: point,
    gob: field.rock.gob,
    is_in_sea: field.is_under_water(grid.cell_at(point)),
  }

  cells = grid.cells_near(point, gob_reach)
  weights = cells.map(cell => {
    (profile((grid.point_of(cell) - point).length()) * 1_000_000).to_int_clamped(0)
  })

  (depths, land_before) = (field.rock.molten, new_land(field))
  if heap.is_in_sea { field.rock.age_gob(setting_ticks) }
  field.rock.drop(cells, weights)
  field.heaped_land += new_land(field) - land_before
  for cell in cells {
    if field.rock.molten[cell] > depths[cell] { field.skin[cell] = Patch.bare(field.now()) }
  }

  heap
}
