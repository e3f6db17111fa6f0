import shading { vec2 }

import ./crust
import ./eruption { loaded, run }
import ./field { Field }
import ./samples { at, puddle, ramp, sheet }

// What a drop has added to the strength of the crust along the middle row, from column 9 on.
fn strength_gained(before: Field, after: Field) -> List<Int> {
  List.filled_by(9, away => {
    crust.strength(after, at(9 + away, 5)) - crust.strength(before, at(9 + away, 5))
  })
}

test "a gob that lands wholly set adds its height to the crust's strength within 6.8 cells" {
  (ticks, ground, braces) = each((150, 50_000, true), (149, 50_000, false), (0, -2000, true))
  var eruption = loaded(Field { ..sheet(1000), terrain: ramp(ground, 0) }, Size(ticks))
  before = eruption.field
  _ = eruption.drop(vec2(9, 5))
  height = if braces {
    eruption.field.rock.solid.max() else panic("there are cells")
  } else {
    0
  }

  // A molten gob's own lava lands as young as this crust is, and so just as strong.
  expect strength_gained(before, eruption.field) == List.filled(7, height) + [0, 0]
}

test "a gob leaves no strength behind on dry ground, or once the lava that it fell on has set" {
  var eruption = loaded(sheet(each(0, 100)), 150)
  _ = eruption.drop(vec2(9, 5))
  while eruption.field.rock.molten.sum() > 0 { _ = eruption.tick(0) }
  untouched = Field { ..sheet(0), skin: eruption.field.skin, ticks: eruption.field.ticks }
  expect strength_gained(untouched, eruption.field) == List.filled(9, 0)
}

test "lava that piles up high enough beside a black gob still breaks out" {
  (depth, bursts) = each((9000, false), (24_000, true))
  var eruption = loaded(puddle(depth), 150)
  _ = eruption.drop(vec2(13, 5))
  expect run(edit eruption, 1, 0) == if bursts { 1 } else { 0 }
}

// This is a limit that README.md gives, and not something that anyone wants.
test "where braced lava has been scooped away, a hot gob that lands there inherits the bracing" {
  var eruption = loaded(puddle(1000), 150)
  _ = eruption.drop(vec2(13, 5))
  bracing = eruption.field.bracing[at(9, 5)]
  eruption.scoop(vec2(9, 5))
  _ = run(edit eruption, 1, 0)
  expect bracing > 0 and eruption.field.rock.molten.sum() == 0

  _ = eruption.drop(vec2(9, 5))
  _ = eruption.tick(0)
  expect eruption.field.is_molten(at(9, 5)) and eruption.field.bracing[at(9, 5)] == bracing
}
