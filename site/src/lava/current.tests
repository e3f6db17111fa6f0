import shading { vec2 }

import ./samples { add_lava, at, plain, plot, ramp }
import ./skin { Patch }

fn run(edit field: Field, ticks: Int) {
  var current = Current(plot.size())
  for _ in 0..ticks { current.flow(edit field, field.active_cells()) }
}

fn bare_slope(fall: Int) -> Field {
  var field = Field(ramp(50_000, fall))
  field.skin.fill(Patch.bare(0))
  field
}

test "bare lava spreads, and more of it goes downhill" {
  var field = bare_slope(300)
  add_lava(edit field, at(9, 5), 60_000)
  run(edit field, 200)
  expect field.is_molten(at(9, 4)) and field.is_molten(at(9, 6))
  expect field.rock.molten[at(11, 5)] > field.rock.molten[at(7, 5)]
}

test "the drift points the way that the lava goes" {
  (step, way) = each(
    (1, vec2(1, 0)),
    (-1, vec2(-1, 0)),
    (plot.columns, vec2(0, 1)),
    (-plot.columns, vec2(0, -1)),
  )
  var field = plain(), current = Current(plot.size())
  for along, depth in [9000, 6000, 3000] {
    add_lava(edit field, at(9, 5) + (along - 1) * step, depth, warmth: 0)
  }

  current.flow(edit field, field.active_cells())
  expect current.drift(field, at(9, 5)).normalize_or_zero().dot(way) > 0.999
}

test "a crust holds lava back, however deep it is" {
  var field = plain()
  add_lava(edit field, at(9, 5), 60_000, warmth: 0.1)
  run(edit field, 50)
  expect field.rock.molten[at(9, 5)] == 60_000
}

test "lava finds its level along a tube under the crust" {
  var field = plain()
  for column in 3..13 { add_lava(edit field, at(column, 5), 4000, warmth: 0) }
  add_lava(edit field, at(3, 5), 10_000, warmth: 0)
  run(edit field, 300)
  for column in 3..13 { expect (field.rock.molten[at(column, 5)] - 5000).abs() <= 3 }
}

test "lava crosses rock that has set, and takes none of it along" {
  var field = bare_slope(300)
  add_lava(edit field, at(10, 5), 500)
  field.rock.set(at(10, 5), 500)
  add_lava(edit field, at(9, 5), 60_000)
  run(edit field, 100)
  expect field.is_molten(at(10, 5))
  expect field.rock.solid[at(10, 5)] == 500 and field.rock.molten.sum() == 60_000
}

test "a flood stays off the border" {
  var field = bare_slope(300)
  add_lava(edit field, at(9, 5), 5_000_000)
  run(edit field, 300)
  for cell in 0..plot.size() { expect field.is_molten(cell) != plot.is_border(cell) }
}

test "a puddle that has set is no way out for the next flow" {
  var field = plain(), current = Current(plot.size())
  add_lava(edit field, at(11, 5), 5, warmth: 0)
  current.flow(edit field, field.active_cells())
  field.rock.set(at(11, 5), 5)

  // This spills onto the cell between, where it's under a crust.
  add_lava(edit field, at(9, 5), 5000)
  current.flow(edit field, field.active_cells())
  expect field.is_molten(at(10, 5)) and not field.is_molten(at(11, 5))
}

test "a flood doesn't climb a cliff" {
  var field = bare_slope(0), current = Current(plot.size())
  field.terrain.bed[at(11, 5)] += 100_000
  add_lava(edit field, at(9, 5), 30_000)
  current.flow(edit field, field.active_cells())
  expect field.is_molten(at(10, 5)) and not field.is_molten(at(11, 5))
}
