// How molten rock moves. Floats decide how much should cross each side of each cell, and the ledger
// then moves whole units, so rounding can't make or lose any.
import shading { Vec2, vec2 }

import ./field { Field }

// The share of a difference in head that crosses a side in one step. Much more would overshoot.
const fluidity: F32 = 0.2

// Lava under a crust is insulated, and keeps this share of its flow from one step to the next.
// That lets a tube feed a front that's far from the vent.
const tube_glide: F32 = 0.92

// Lava is sluggish when it's shallower than the first depth, and can't spread below the second.
const free_depth: F32 = 4000
const spreading_depth = 1500

// The units that leave each cell in one step, eastward and southward.
pub type Current { east: List<F32>, south: List<F32> }

pub fn Current.new(cells: Size) -> Current {
  Current { east: List.filled(cells, F32(0)), south: List.filled(cells, F32(0)) }
}

pub fn Current.step(edit self, edit field: Field, cells: [Int]) {
  claim field.rock.solid == old field.rock.solid
  claim field.rock.erupted == old field.rock.erupted

  grid = field.terrain.grid
  for cell in cells {
    (east, south) = (cell + 1, cell + grid.columns)
    if not grid.is_border(east) { @east[cell] = flux(field, cell, east, @east[cell]) }
    if not grid.is_border(south) { @south[cell] = flux(field, cell, south, @south[cell]) }
  }

  for cell in cells {
    exchange(edit field, cell, cell + 1, @east[cell])
    exchange(edit field, cell, cell + grid.columns, @south[cell])
  }
}

// How far the lava in a cell moves in one step.
pub fn Current.velocity(self, field: Field, cell: Int) -> Vec2 {
  north = cell - field.terrain.grid.columns
  through = vec2(@east[cell - 1] + @east[cell], @south[north] + @south[cell]) * 0.5
  through * (1 / F32(max(field.rock.molten[cell], spreading_depth)))
}

// The units that should go from `a` to `b`, or the other way if it's negative.
fn flux(field: Field, a: Int, b: Int, last_flux: F32) -> F32 {
  softness = max(field.skin[a].softness(), field.skin[b].softness())
  depth = min(F32(field.rock.molten[a] + field.rock.molten[b]) * 0.5 / free_depth, 1)
  push = F32(field.head(a) - field.head(b)) * fluidity * depth * depth
  wanted = last_flux * tube_glide * (1 - softness) + push
  wanted * if wanted > 0 { openness(field, a, b) } else { openness(field, b, a) }
}

// Lava runs freely inside a flow, but takes new ground only while its skin can stretch.
fn openness(field: Field, from: Int, to: Int) -> F32 {
  if not field.is_molten(from) { return 0 }
  if field.is_molten(to) { return 1 }
  if field.rock.molten[from] < spreading_depth { return 0 }
  field.skin[from].softness()
}

fn exchange(edit field: Field, a: Int, b: Int, amount: F32) {
  units = amount.abs().round().to_int_clamped(0)
  if amount > 0 { field.rock.pour(a, b, units) } else { field.rock.pour(b, a, units) }
}
