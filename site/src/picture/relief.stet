// The rounded shape of each toe. Soft skin bulges between its edges, as a membrane would, and a
// crust keeps the shape that it hardened in. So a crease stays wherever two toes have met, even
// though the lava under them has run together. This is only for the eye, and moves no rock.
import shading { Vec2, mix, sqrt }

import ./blur { blurred }
import /site/src/lava/field { Field }
import /site/src/lava/gob { gob_reach }
import /site/src/lava/grid { Grid }
import /site/src/lava/heap { profile }

// With less of this, a toe's edge is rounded over a greater width.
const inflation: F32 = 0.022

// A bulge is 0 at an edge, and nears 1 in the middle of a broad sheet.
pub type Relief {
  bulges: List<F32>,
  // Whether a gob has ever landed on each cell.
  pub readonly is_heaped: List<Bool>,
}

pub fn Relief.new(cells: Size) -> Relief {
  Relief { bulges: List.filled(cells, F32(0)), is_heaped: List.filled(cells, false) }
}

pub fn Relief.add_heap(edit self, grid: Grid, at: Vec2) {
  for cell in grid.cells_near(at, gob_reach) {
    @is_heaped[cell] = true
    @bulges[cell] = max(@bulges[cell], profile((grid.point_of(cell) - at).length()))
  }
}

pub fn Relief.follow(edit self, field: Field) {
  for cell, patch in field.skin {
    if not field.is_molten(cell) or patch.is_crust() { continue }
    var around: F32 = 0
    for neighbor in field.terrain.grid.neighbors(cell) {
      // A heap that lava has run off is no edge, or it would look like a pit.
      if not field.is_molten(neighbor) and not @is_heaped[neighbor] { @bulges[neighbor] = 0 }
      around += @bulges[neighbor] / 4
    }

    @bulges[cell] = mix(@bulges[cell], mix(around, 1, inflation), patch.drag())
  }
}

// Heights from 0 to 1. The square root makes an edge steep, like that of a drop.
pub fn Relief.heights(self, field: Field) -> List<F32> {
  blurred(@bulges.map(bulge => sqrt(bulge)), field.terrain.grid, 1)
}
