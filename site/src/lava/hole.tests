import shading { vec2 }

import ./samples { at, plot, sheet }

test "a hole is a small disc of new skin" {
  (cause, cells) = each((Cause.breakout, 21), (Cause.poke, 37), (Cause.vent, 45))
  var field = sheet(1000)
  field.ticks = 10 * ticks_per_second
  bare(edit field, Hole { cell: at(9, 5), cause, opened_at: field.ticks })
  bared = field.skin.filter(patch => patch.warmth > 0)
  expect bared.size == cells and bared.all(patch => patch.formed_at == field.now())
  expect field.skin[at(9, 5)].softness() == 1
}

test "lava wells outward from a hole, but not over rock that has set" {
  var field = sheet(1000), drift = List.filled(plot.size(), vec2(0, 0))
  field.rock.set(at(10, 6), 1000)
  well_up(edit drift, field, Hole { cell: at(9, 5), cause: :poke, opened_at: field.ticks })
  expect drift[at(11, 5)].x > 0 and drift[at(7, 5)].x < 0
  expect drift[at(9, 7)].y > 0 and drift[at(9, 3)].y < 0
  expect drift[at(10, 6)] == vec2(0, 0)
}
