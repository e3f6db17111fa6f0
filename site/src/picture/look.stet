// How the lava looks at each cell, in numbers that can be blended from one cell to the next.
import shading { Vec2, log2, saturate, smoothstep, vec2 }

import /site/src/lava/crust { pressure, strength }
import /site/src/lava/field { Field }
import /site/src/lava/skin { Patch }

// Ropes are drawn about this many cells apart.
const rope_spacing: F32 = 1.7

// This many units of rise from one cell to the next are drawn as a slope of 1.
const heap_shading: F32 = 22_000

pub data Look {
  warmth: F32 = 0,
  formed_at: F32 = 0,
  crumple: F32 = 0,
  // Where this skin is in the textures, so that its marks ride along with it.
  grain: Vec2 = vec2(0, 0),
  height: F32 = 0,
  slope: Vec2 = vec2(0, 0),
  // This is above 0 in the crease between two toes.
  hollow: F32 = 0,
  // A rope is a line of skin that formed at one moment. This points across the ropes, and there
  // are two to the power of `rope_octave` of them for each second.
  across_ropes: Vec2 = vec2(0, 0),
  rope_octave: F32 = 0,
  // How brightly the inside shows through the cracks, which open as pressure builds.
  embers: F32 = 0,
}

pub Look is vector

pub fn look_at(field: Field, skin: [Patch], heights: [F32], cell: Int) -> Look {
  grid = field.terrain.grid
  patch = skin[cell]
  aging = gradient(grid.columns, cell, other => skin[other].formed_at)
  seconds_per_cell = max(aging.length(), 0.02)
  Look {
    warmth: patch.warmth,
    formed_at: patch.formed_at,
    // Where new skin meets old, the ropes would be too close together to draw.
    crumple: patch.crumple * smoothstep(2.2, 0.9, seconds_per_cell),
    grain: grid.point_of(cell) - patch.traveled * 0.55 + vec2(0.6, 0.4) * patch.formed_at,
    height: heights[cell],
    slope: gradient(grid.columns, cell, other => heights[other]),
    hollow: hollow(grid.neighbors(cell), heights, cell),
    across_ropes: aging / seconds_per_cell,
    rope_octave: -log2(seconds_per_cell * rope_spacing),
    embers: embers(field, cell),
  }
}

// A toe's shape is only for the eye, but over a heap the lava is shaded by how it really lies.
pub fn slope_over_heap(field: Field, cell: Int) -> Vec2 {
  gradient(field.terrain.grid.columns, cell, other => F32(field.surface(other))) / heap_shading
}

fn gradient(columns: Int, cell: Int, value_at: fn(Int) -> F32) -> Vec2 {
  eastward = value_at(cell + 1) - value_at(cell - 1)
  vec2(eastward, value_at(cell + columns) - value_at(cell - columns)) * 0.5
}

fn hollow(neighbors: [Int; 4], heights: [F32], cell: Int) -> F32 {
  var rise: F32 = 0
  for neighbor in neighbors { rise += heights[neighbor] - heights[cell] }
  rise
}

fn embers(field: Field, cell: Int) -> F32 {
  if not field.is_molten(cell) { return 0 }
  strain = saturate(F32(pressure(field, cell)) / F32(strength(field, cell)))
  smoothstep(100, 1100, F32(field.rock.molten[cell])) * (0.62 + 0.38 * strain)
}
