// Paints a gob's heap into the ground, as a dome of the flow's own rock.
import shading { Vec2, black, direction, mix, saturate, vec2 }

import ./image { Image, pixels_per_cell }
import ./look { Look }
import ./pahoehoe
import ./texture { Texture }
import /site/src/lava/gob { full_gob, gob_reach }
import /site/src/lava/heap { Heap }

// No lump or its shadow gets further than this many cells from its heap's middle.
pub const lump_reach = gob_reach + 1.5

// This is in cells. A smaller heap is lower, so less of it stands out from the ground.
pub fn lump_radius(heap: Heap) -> F32 {
  gob_reach * (F32(heap.gob.units) / F32(full_gob)).cbrt().sqrt()
}

pub fn paint_lump(edit image: Image, heap: Heap, clouds: Texture, plates: Texture) {
  (center, radius) = (heap.at * F32(pixels_per_cell), lump_radius(heap) * F32(pixels_per_cell))
  for size in [1, 0.9, F32(0.8)] {
    image.dab(center + vec2(0.17, 0.2) * radius, radius * size, black, opacity: 0.3)
  }

  lean = direction(clouds.at(center) * 40) * 0.45
  image.each_near(center, radius * 1.15, (spot, edit color) => {
    away = (spot - center) / (radius * (0.95 + 0.09 * clouds.at(spot * 1.3)))
    rock = pahoehoe.shade(dome(away, spot, lean), clouds.at(spot * 9.3), clouds, plates).rock
    color = color.mix(rock, saturate((1 - away.length()) * radius + 0.5))
  })
}

// `away` is 1 long at the rim. The skin is ringed with a few ropes, around a top that's
// `lean` from the middle.
fn dome(away: Vec2, spot: Vec2, lean: Vec2) -> Look {
  height = saturate(1 - away.dot(away)).sqrt()
  from_top = away - lean
  Look {
    grain: spot / F32(pixels_per_cell),
    height: mix(0.3, 1, height),
    slope: away * (-0.16 / max(height, 0.45)),
    crumple: 0.22,
    formed_at: from_top.length() * 2.2,
    across_ropes: from_top.normalize_or_zero(),
  }
}
