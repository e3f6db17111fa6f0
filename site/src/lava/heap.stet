// How a gob lands.
import shading { Vec2 }

import ./bracing
import ./field { Field }
import ./gob { Gob, gob_reach, setting_ticks }
import ./grid { Grid }
import ./rock { Rock }
import ./skin { Patch }

// `gob` is as it was on the stick.
pub data Heap { at: Vec2, gob: Gob, is_in_sea: Bool }

// The units that were still molten once it had landed.
pub fn Heap.molten(self) -> Int {
  if @is_in_sea { 0 } else { @gob.molten() }
}

// A heap's height at `distance` from its middle, where it's 1.
pub fn profile(distance: F32) -> F32 { max(1 - (distance / gob_reach).powi(2), 0).powi(2) }

// Empties the stick onto the map around `point`. `Eruption.drop` has the claims about this.
pub fn land(edit field: Field, point: Vec2) -> Heap {
  (grid, before) = (field.terrain.grid, field.rock)
  heap = Heap { at: point, gob: before.gob, is_in_sea: field.is_under_water(grid.cell_at(point)) }
  cells = grid.cells_near(point, gob_reach)
  pile_up(edit field, heap, cells)
  bare_new_lava(edit field, before, cells)
  if heap.molten() == 0 {
    bracing.brace(edit field, point, height_added(before, field.rock, cells))
  }

  heap
}

// Moves the gob's rock from the stick to the cells, and notes any land that this makes.
fn pile_up(edit field: Field, heap: Heap, cells: [Int]) {
  land_before = field.new_land()
  if heap.is_in_sea { field.rock.age_gob(setting_ticks) }
  field.rock.drop(cells, shape_of(heap, field.terrain.grid, cells))
  field.heaped_land += field.new_land() - land_before
}

// The heap's profile at each cell. It's in millionths, since the ledger shares by whole numbers.
fn shape_of(heap: Heap, grid: Grid, cells: [Int]) -> List<Int> {
  cells.map(cell => {
    (profile((grid.point_of(cell) - heap.at).length()) * 1_000_000).to_int_clamped(0)
  })
}

fn bare_new_lava(edit field: Field, before: Rock, cells: [Int]) {
  // The skin is bare just where the lava has got deeper.
  claim identical(field, Field { ..old field, skin: field.skin })
  claim field.skin.size == old field.skin.size
  claim every cell in 0..field.skin.size {
    if cells.has(cell) and field.rock.molten[cell] > before.molten[cell] {
      field.skin[cell].warmth == 1
    } else {
      identical(field.skin[cell], (old field.skin)[cell])
    }
  }

  for cell in cells {
    if field.rock.molten[cell] > before.molten[cell] { field.skin[cell] = Patch.bare(field.now()) }
  }
}

// The most that the ground has risen in any of the cells.
fn height_added(before: Rock, after: Rock, cells: [Int]) -> Int {
  rises = cells.map(cell => after.solid[cell] - before.solid[cell])
  rises.max() else panic("a heap covers some cells")
}
