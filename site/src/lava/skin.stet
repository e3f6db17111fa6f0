// The skin that forms on lava. It rides on the flow while it's warm, crumples where it runs into
// slower skin, and at last stiffens into a crust that stays put while lava moves on beneath it.
import shading { Vec2, exp, mix, smoothstep, vec2 }

import ./grid { Grid }

// Skin loses about two thirds of its warmth in this time.
const cooling_seconds: F32 = 2.7

// Skin is crust at the first warmth, and doesn't hold the lava back at all at the second.
const crust_warmth: F32 = 0.16
const runny_warmth: F32 = 0.5

// A crust that's this cold isn't dragged along at all.
const rigid_warmth: F32 = crust_warmth * 0.6

// Any less than this counts as none, since arithmetic on tiny floats is very slow.
const least_warmth: F32 = 0.001

const crumpling_rate: F32 = 0.9

// The way from each of a cell's neighbors to the cell, in the order of `Grid.neighbors`.
const inward = [vec2(1, 0), vec2(-1, 0), vec2(0, 1), vec2(0, -1)]

// The skin over one cell.
pub data Patch {
  warmth: F32 = 0,     // Bare lava has 1, and it fades toward 0.
  formed_at: F32 = 0,  // This is in seconds since the eruption began.
  traveled: Vec2 = vec2(0, 0),
  crumple: F32 = 0,  // Smooth skin has 0, and the deepest ropes have 1.
}

pub fn Patch.bare(now: F32) -> Patch { Patch { warmth: 1, formed_at: now } }

pub fn Patch.is_crust(self) -> Bool { @warmth <= crust_warmth }

pub fn Patch.softness(self) -> F32 { smoothstep(crust_warmth, runny_warmth, @warmth) }

// How freely a front can advance. It stalls while the skin behind it is still coming on.
pub fn Patch.stretch(self) -> F32 {
  claim if @is_crust() { result == 0 }

  smoothstep(crust_warmth * 1.9, runny_warmth * 1.28, @warmth)
}

// The share of the lava's speed that the skin takes on.
pub fn Patch.drag(self) -> F32 { smoothstep(rigid_warmth, crust_warmth * 2, @warmth) }

// Skin that isn't warm is a cold crust, which has stopped moving.
pub spec fn Patch.is_warm(self) -> Bool { @warmth > rigid_warmth }

pub fn Patch.cool(edit self, seconds: F32) {
  claim if @is_warm() { (old self).is_warm() }

  // The prover can't see into `exp`, so this spells out that the share is at most 1.
  kept = min(exp(-seconds / cooling_seconds), 1)
  @warmth = if @warmth < least_warmth { 0 } else { @warmth * kept }
}

// Replaces `share` of this skin with `other`. Warm skin rides over cold, so it counts for more.
pub fn Patch.blend(self, other: Patch, share: F32) -> Patch {
  warmth = mix(@warmth, other.warmth, share)
  if warmth <= 0 { return self }
  weight = share * other.warmth / warmth
  Patch {
    warmth,
    formed_at: mix(@formed_at, other.formed_at, weight),
    traveled: @traveled.mix(other.traveled, weight),
    crumple: mix(@crumple, other.crumple, weight),
  }
}

// A step that's NaN counts as none, so that proofs needn't rule one out.
pub spec fn is_moving(step: Vec2) -> Bool { step.x.abs() > 0 or step.y.abs() > 0 }

// The skin on one of the cell's neighbors is moving.
pub spec fn is_approached(grid: Grid, cell: Int, drift: [Vec2]) -> Bool {
  any other in grid.neighbors(cell) { 0 <= other < drift.size and is_moving(drift[other]) }
}

// Moves the skin over `cells` by `drift`, which has a step of at most one cell for every cell.
pub fn carry(edit skin: [Patch], grid: Grid, cells: [Int], drift: [Vec2]) {
  // A cold crust is warmed only by skin that rides onto it.
  claim every cell in 0..skin.size {
    if skin[cell].is_warm() {
      (old skin)[cell].is_warm() or is_approached(grid, cell, drift)
    }
  }

  moved = cells.map(cell => arriving(skin, grid, cell, drift))
  for i, cell in cells { skin[cell] = moved[i] }
}

fn arriving(skin: [Patch], grid: Grid, cell: Int, drift: [Vec2]) -> Patch {
  claim if result.is_warm() { skin[cell].is_warm() or is_approached(grid, cell, drift) }

  var patch = skin[cell], squeeze: F32 = 0
  for side, neighbor in grid.neighbors(cell) {
    approach = drift[neighbor].dot(inward[side])
    if approach <= 0 { continue }
    patch = patch.blend(skin[neighbor], approach)
    squeeze += approach - drift[cell].dot(inward[side])
  }

  // Bare lava has nothing to crumple yet.
  stiffness = smoothstep(0.95, runny_warmth, patch.warmth)
  patch.crumple = min(patch.crumple + max(squeeze, 0) * stiffness * crumpling_rate, 1)
  patch.traveled += drift[cell]
  patch
}
