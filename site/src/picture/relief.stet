// The rounded shape of each toe. Soft skin bulges between its edges, as a membrane would, and a
// crust keeps the shape that it hardened in. So a crease stays wherever two toes have met, even
// though the lava under them has run together. This is only for the eye, and moves no rock.
import shading { mix, sqrt }

import ./blur { blurred }
import /site/src/lava/field { Field }

// With less of this, a toe's edge is rounded over a greater width.
const inflation: F32 = 0.022

// A bulge is 0 at an edge, and nears 1 in the middle of a broad sheet.
pub type Relief { bulges: List<F32> }

pub fn Relief.new(cells: Size) -> Relief { Relief { bulges: List.filled(cells, F32(0)) } }

pub fn Relief.follow(edit self, field: Field) {
  for cell, patch in field.skin {
    if not field.is_molten(cell) or patch.is_crust() { continue }
    var around: F32 = 0
    for neighbor in field.terrain.grid.neighbors(cell) {
      if not field.is_molten(neighbor) { @bulges[neighbor] = 0 }
      around += @bulges[neighbor] / 4
    }

    @bulges[cell] = mix(@bulges[cell], mix(around, 1, inflation), patch.drag())
  }
}

// Heights from 0 to 1. The square root makes an edge steep, like that of a drop.
pub fn Relief.heights(self, field: Field) -> List<F32> {
  blurred(@bulges.map(bulge => sqrt(bulge)), field.terrain.grid, 1)
}
