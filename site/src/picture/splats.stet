// Ropes are drawn along lines of skin that formed at one moment, but all of a splat's skin formed
// as it landed. So it's drawn as if it had welled up from its middle. This is only for the eye.
import shading { Vec2, direction, smoothstep }

import ./texture { Texture }
import /site/src/lava/field { Field }
import /site/src/lava/skin { Patch }

// A splat's skin is looked for within this many cells of where it landed.
const splat_reach: F32 = 16

// Skin that formed within this many seconds of the landing is partly the splat's.
const kin_seconds: F32 = 1

// It's drawn this much older with each cell from its middle, and at least this crumpled.
const seconds_per_cell: F32 = 0.3
const splat_crumple: F32 = 0.45

pub type Splat { at: Vec2, landed_at: F32, cells: List<Int> }

pub fn Splat.new(field: Field, at: Vec2) -> Splat {
  Splat { at, landed_at: field.now(), cells: field.terrain.grid.cells_near(at, splat_reach) }
}

// How much of this skin is the splat's own, from 0 to 1.
fn Splat.share_of(self, patch: Patch) -> F32 {
  smoothstep(kin_seconds, 0, (patch.formed_at - @landed_at).abs())
}

// Once there's no lava under its skin, its wrinkles are in the picture of the ground.
pub fn Splat.has_set(self, field: Field) -> Bool {
  not @cells.any(cell => field.is_molten(cell) and @share_of(field.skin[cell]) > 0)
}

// The field's skin as it's drawn.
pub fn wrinkled_skin(field: Field, splats: [Splat], clouds: Texture) -> List<Patch> {
  var skin = field.skin, shares = List.filled(field.skin.size, F32(0))
  for splat in splats {
    // The rings are off center and wander, so that no two splats look alike.
    middle = splat.at + direction(clouds.at(splat.at * 5) * 40) * 3
    for cell in splat.cells {
      patch = field.skin[cell]
      share = splat.share_of(patch)

      // Twins can land within a moment of each other, and each keeps its own skin.
      if share <= shares[cell] { continue }
      shares[cell] = share
      point = field.terrain.grid.point_of(cell)
      distance = (point - middle).length() + clouds.at(point * 3) * 2
      skin[cell].formed_at = patch.formed_at - share * distance * seconds_per_cell
      skin[cell].crumple = max(patch.crumple, share * splat_crumple)
    }
  }

  skin
}
