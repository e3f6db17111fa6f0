// A gob that lands wholly set slips under any lava and lifts it, which would burst the crust. So it
// braces that crust, by adding to `Field.bracing`, which `crust.strength` counts.
import shading { Vec2 }

import ./crust { is_no_nearer_bursting }
import ./field { Field }
import ./gob { gob_reach }
import ./rock { stays_set }

// The lava that a heap lifts runs off it, and overfills the crust for about this many cells around.
const bracing_reach = 2 * gob_reach

// A heap can't add more than its height to any pressure, so that's what it adds to the strength.
pub fn brace(edit field: Field, point: Vec2, height: Int) {
  require field.bracing.size == field.skin.size == field.rock.molten.size
  claim field.bracing.size == field.skin.size
  claim identical(field, Field { ..old field, bracing: field.bracing })
  claim every cell in 0..field.skin.size {
    is_braced = field.is_molten(cell) and field.terrain.grid.is_near(cell, point, bracing_reach)
    field.bracing[cell] == (old field.bracing)[cell] + if is_braced { height } else { 0 }
  }

  // This looks at the whole map, since the claim needs every cell in reach, and it's only tested
  // that `cells_near` misses none. It runs just once for a drop.
  for cell in 0..field.skin.size {
    is_near = (field.terrain.grid.point_of(cell) - point).length() <= bracing_reach
    if is_near and field.is_molten(cell) { field.bracing[cell] += height }
  }
}

// Bracing is for the lava that was there as the gob landed, so it ends once that has set or run
// off. Otherwise it would hold back the next flow to cross the cell. A tick asks this only of cells
// in or beside lava, so bracing can outlast lava that's scooped away (see Limits in README.md).
pub fn end_if_lava_has_gone(edit field: Field, cell: Int) {
  if not field.is_molten(cell) { field.bracing[cell] = 0 }
}

// If only the ground has risen, and each cell of lava has been braced by as much as it was lifted,
// then no crust is nearer to bursting.
pub proof fn bears_the_lift(before: Field, after: Field) {
  require identical(after, Field {
    ..before,
    rock: after.rock,
    bracing: after.bracing,
    heaped_land: after.heaped_land,
  })

  require after.rock.molten == before.rock.molten, stays_set(before.rock, after.rock)
  require after.skin.size == after.rock.solid.size == after.bracing.size == before.bracing.size
  require every cell in 0..after.skin.size {
    not after.is_molten(cell)
      or after.rock.solid[cell] - before.rock.solid[cell]
        <= after.bracing[cell] - before.bracing[cell]
  }

  claim every cell in 0..after.skin.size {
    not after.is_molten(cell) or is_no_nearer_bursting(before, after, cell)
  }
}
