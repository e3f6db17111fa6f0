// The contest between the pressure in a flow and the crust that holds it in.
import shading { random, sqrt }

import ./current { spreading_depth }
import ./field { Field }
import ./terrain { sea_level }

// A crust thickens with the square root of its age.
const young_strength: F32 = 4600
const strength_growth: F32 = 650

// Each cell's crust is weaker than its age suggests, by up to this share.
const worst_flaw: F32 = 0.2

pub fn has_crust(field: Field, cell: Int) -> Bool {
  field.is_molten(cell) and field.skin[cell].is_crust()
}

// How far the lava's head is above the lowest place that it could escape to. Lava that's too thin
// to spread can't escape to dry ground. The sea pushes back, so a fall under water counts for half.
pub fn pressure(field: Field, cell: Int) -> Int {
  grid = field.terrain.grid
  can_spread = field.rock.molten[cell] >= spreading_depth
  var outlet = field.surface(cell)
  for neighbor in grid.neighbors(cell) {
    is_way_out = not grid.is_border(neighbor) and (can_spread or field.is_molten(neighbor))
    if is_way_out { outlet = min(outlet, field.surface(neighbor)) }
  }

  field.head(cell) - max(outlet, (outlet + sea_level) / 2)
}

pub fn strength(field: Field, cell: Int) -> Int {
  age = max(field.now() - field.skin[cell].formed_at, 0)
  flawless = young_strength + strength_growth * sqrt(age)
  (flawless * (1 - worst_flaw * random(cell))).to_int_clamped(1) + field.bracing[cell]
}

// The pressure as a percentage of the crust's strength, or 0 where there's no crust.
pub fn strain(field: Field, cell: Int) -> Int {
  if has_crust(field, cell) { 100 * pressure(field, cell) / strength(field, cell) } else { 0 }
}

pub spec fn holds_everywhere(field: Field) -> Bool {
  every cell in 0..field.skin.size {
    not has_crust(field, cell) or pressure(field, cell) <= strength(field, cell)
  }
}

// Pressure exceeds the crust's strength at `spot`, and nowhere by more.
pub spec fn is_weakest(field: Field, spot: Int) -> Bool {
  0 <= spot < field.skin.size
    and has_crust(field, spot)
    and pressure(field, spot) > strength(field, spot)
    and every cell in 0..field.skin.size {
      not has_crust(field, cell)
        or pressure(field, cell) - strength(field, cell)
          <= pressure(field, spot) - strength(field, spot)
    }
}

pub fn weakest_spot(field: Field) -> Int? {
  claim if result is some(spot) { is_weakest(field, spot) } else { holds_everywhere(field) }

  var weakest: Int? = none, most = 0
  for cell in 0..field.skin.size {
    invariant if weakest is some(spot) {
      0 <= spot < cell
        and has_crust(field, spot)
        and most == pressure(field, spot) - strength(field, spot)
        and most > 0
    } else {
      most == 0
    }

    invariant every seen in 0..cell {
      not has_crust(field, seen) or pressure(field, seen) - strength(field, seen) <= most
    }

    if not has_crust(field, cell) { continue }
    excess = pressure(field, cell) - strength(field, cell)
    if excess > most { (weakest, most) = (cell, excess) }
  }

  weakest
}

// The cell's pressure has grown by no more than its strength has.
pub spec fn is_no_nearer_bursting(before: Field, after: Field, cell: Int) -> Bool {
  if pressure(before, cell) returns old_pressure and strength(before, cell) returns old_strength {
    if pressure(after, cell) returns new_pressure and strength(after, cell) returns new_strength {
      new_pressure - old_pressure <= new_strength - old_strength
    }
  }
}
