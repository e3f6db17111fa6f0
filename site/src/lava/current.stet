// How molten rock moves. Floats decide how much should cross each side of each cell, and the ledger
// then moves whole units, so rounding can't make or lose any.
import shading { Vec2, mix, vec2 }

import ./field { Field }

// The share of a difference in head that crosses a side in one step. Much more would overshoot.
const tube_fluidity: F32 = 0.2
const open_fluidity: F32 = 0.06

// Lava under a crust is insulated, and keeps this share of its flow from one step to the next.
// That lets a tube feed a front that's far from the vent.
const tube_glide: F32 = 0.89

// Lava is sluggish when it's shallower than the first depth, and can't spread below the second.
const free_depth: F32 = 4000
pub const spreading_depth = 1250

const steps_per_tick = 3

// What the lava in one cell was like at the start of a step.
data Column { depth: Int = 0, head: Int = 0, softness: F32 = 0, stretch: F32 = 0 }

// `east` and `south` have the units that leave each cell that way in one step.
pub type Current { east: List<F32>, south: List<F32>, columns: List<Column> }

pub fn Current.new(cells: Size) -> Current {
  still = List.filled(cells, F32(0))
  Current { east: still, south: still, columns: List.filled(cells, Column {}) }
}

// Moves the lava among `cells` for one tick.
pub fn Current.flow(edit self, edit field: Field, cells: [Int]) {
  claim field.rock.solid == old field.rock.solid
  claim field.rock.erupted == old field.rock.erupted

  // A crust holds lava back, so dry ground is covered only from beside skin that hasn't got one.
  claim is_contained(old field, field)

  // Only sides between two of `cells` are open, since any other cell's column is out of date.
  grid = field.terrain.grid
  var is_active = List.filled(@columns.size, false)
  for cell in cells {
    invariant every other, flag in is_active { not flag or cells.has(other) }

    is_active[cell] = true
  }

  for cell in cells {
    if not is_active[cell + 1] { @east[cell] = 0 }
    if not is_active[cell + grid.columns] { @south[cell] = 0 }
  }

  open_east = cells.filter(cell => is_active[cell + 1])
  open_south = cells.filter(cell => is_active[cell + grid.columns])
  prove every cell in open_east { cells.has(cell) and cells.has(cell + 1) }
  prove every cell in open_south { cells.has(cell) and cells.has(cell + grid.columns) }

  spec start = field
  for _ in 0..steps_per_tick {
    invariant is_contained(start, field)

    for done, cell in cells {
      invariant every seen in cells[..done] { is_faithful(start, seen, @columns) }

      @columns[cell] = column_at(field, cell)
    }

    for cell in open_east {
      invariant is_contained(start, field)

      prove is_faithful(start, cell, @columns), is_faithful(start, cell + 1, @columns)
      @east[cell] = flux(@columns[cell], @columns[cell + 1], @east[cell])
      exchange(edit field, cell, cell + 1, @east[cell])
    }

    for cell in open_south {
      invariant is_contained(start, field)

      prove is_faithful(start, cell, @columns), is_faithful(start, cell + grid.columns, @columns)
      @south[cell] = flux(@columns[cell], @columns[cell + grid.columns], @south[cell])
      exchange(edit field, cell, cell + grid.columns, @south[cell])
    }
  }
}

// How far the lava in a cell moves in one tick.
pub fn Current.drift(self, field: Field, cell: Int) -> Vec2 {
  north = cell - field.terrain.grid.columns
  through = vec2(@east[cell - 1] + @east[cell], @south[north] + @south[cell]) * 0.5
  through * (F32(steps_per_tick) / F32(max(field.rock.molten[cell], spreading_depth)))
}

fn column_at(field: Field, cell: Int) -> Column {
  (softness, stretch) = (field.skin[cell].softness(), field.skin[cell].stretch())
  Column { depth: field.rock.molten[cell], head: field.head(cell), softness, stretch }
}

// The units that should go from `a` to `b`, or the other way if it's negative.
fn flux(a: Column, b: Column, last_flux: F32) -> F32 {
  // Nothing goes to a dry cell from under a skin that can't stretch.
  claim if result > 0 and b.depth <= 0 { a.stretch != 0 }
  claim if result < 0 and a.depth <= 0 { b.stretch != 0 }

  depth = min(F32(a.depth + b.depth) * (0.5 / free_depth), 1)
  softness = max(a.softness, b.softness)
  push = F32(a.head - b.head) * mix(tube_fluidity, open_fluidity, softness) * depth
  wanted = last_flux * tube_glide * (1 - softness) + push
  wanted * if wanted > 0 { openness(a, b) } else { openness(b, a) }
}

// Lava runs freely inside a flow, but takes new ground only while its skin can stretch.
fn openness(from: Column, to: Column) -> F32 {
  if from.depth == 0 { return 0 }
  if to.depth > 0 { return 1 }
  if from.depth < spreading_depth { 0 } else { from.stretch }
}

fn exchange(edit field: Field, a: Int, b: Int, amount: F32) {
  claim identical(field, Field { ..old field, rock: field.rock })
  claim field.rock.solid == old field.rock.solid and field.rock.erupted == old field.rock.erupted
  claim every cell in 0..field.rock.molten.size {
    field.rock.molten[cell] <= (old field.rock.molten)[cell]
      or (cell == b and amount > 0)
      or (cell == a and amount < 0)
  }

  units = amount.abs().round().to_int_clamped(0)
  if amount > 0 { field.rock.pour(a, b, units) } else { field.rock.pour(b, a, units) }
}

// All the lava in `field` is where there was lava at the start, or where no crust kept it out.
spec fn is_contained(start: Field, field: Field) -> Bool {
  every cell in 0..field.rock.molten.size {
    if field.rock.molten[cell] > 0 { may_be_molten(start, cell) }
  }
}

spec fn may_be_molten(start: Field, cell: Int) -> Bool {
  0 <= cell < start.rock.molten.size and (start.rock.molten[cell] > 0 or is_exposed(start, cell))
}

// The cell's column is up to date, in that it makes up no lava and hides no crust.
spec fn is_faithful(start: Field, cell: Int, columns: [Column]) -> Bool {
  0 <= cell < columns.size
    and cell < start.skin.size
    and (columns[cell].depth <= 0 or may_be_molten(start, cell))
    and (columns[cell].stretch == 0 or not start.skin[cell].is_crust())
}

// The skin on the cell, or on one that touches it, isn't a crust.
pub spec fn is_exposed(field: Field, cell: Int) -> Bool {
  any other in 0..field.skin.size {
    field.terrain.grid.touches(cell, other) and not field.skin[other].is_crust()
  }
}
