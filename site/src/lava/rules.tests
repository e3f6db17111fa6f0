// Watches whole eruptions, and after each tick checks what has changed on the map itself.
import shading { vec2 }

import ./eruption { Eruption }
import ./field { Field }
import ./samples { digest_of, wide_plot }
import ./terrain { Terrain }

// The vent's mouth is the widest hole, and skin from a hole's rim can go two cells in a tick.
const hole_reach: F32 = 4 + 2

// Calls `check` with the field as it was before each tick, and the eruption as it is after.
// The vent runs, shuts and surges, and now and then the stick is poked into the flow.
fn watch(seed: u32, check: fn(Field, Eruption)) {
  var eruption = Eruption(Terrain.generate(wide_plot, seed))
  for (seconds, supply) in [(25, 5000), (25, 0), (10, 20_000)] {
    for second in 0..seconds {
      if second % 7 == 6 { _ = eruption.poke(vec2(F32(10 + second), 24)) }
      for _ in 0..30 {
        before = eruption.field
        _ = eruption.tick(Size(supply))
        check(before, eruption)
      }
    }
  }
}

fn is_by_a_hole(eruption: Eruption, cell: Int, is_vent_open: Bool) -> Bool {
  var holes = eruption.holes.map(hole => hole.cell)
  if is_vent_open { holes.push(eruption.field.terrain.vent) }
  holes.any(hole => (wide_plot.point_of(hole) - wide_plot.point_of(cell)).length() <= hole_reach)
}

test "away from a hole, no skin gets warmer than the skin around it was" {
  set_time_limit(3m)
  var warmings = 0
  watch(3, (before, eruption) => {
    is_vent_open = eruption.field.rock.erupted > before.rock.erupted
    for cell, patch in eruption.field.skin {
      if patch.warmth <= before.skin[cell].warmth { continue }
      if is_by_a_hole(eruption, cell, is_vent_open) { continue }
      around = wide_plot.cells_near(wide_plot.point_of(cell), 2)
      expect around.any(other => patch.warmth <= before.skin[other].warmth + 1e-6)
      warmings += 1
    }
  })

  expect warmings > 1000
}

// The proofs don't rule out a NaN, and a skin that had one would be neither warm nor a crust.
test "the skin's numbers stay in their ranges, and no lava gets onto the border" {
  set_time_limit(3m)
  watch(4, (_, eruption) => {
    field = eruption.field
    for cell, patch in field.skin {
      expect 0 <= patch.warmth <= 1 and 0 <= patch.crumple <= 1
      expect 0 <= patch.formed_at <= field.now() + 0.001
      expect not (field.is_molten(cell) and wide_plot.is_border(cell))
    }
  })
}

test "lava takes new ground only beside lava that has no crust" {
  set_time_limit(3m)
  seed = each(1, 2, 3, 4, 5, 6)
  var advances = 0
  watch(u32(seed), (before, eruption) => {
    rock = eruption.field.rock
    for cell, units in rock.molten {
      if before.is_molten(cell) or units + rock.solid[cell] == before.rock.solid[cell] { continue }
      is_vent_open = rock.erupted > before.rock.erupted
      if is_by_a_hole(eruption, cell, is_vent_open) { continue }
      expect wide_plot.neighbors(cell).any(other => {
        before.is_molten(other) and not before.skin[other].is_crust()
      })

      advances += 1
    }
  })

  expect advances > 100
}

// The digest guards how lava flows, breaks out and sets, and what pokes and the vent do to it.
test "with nothing scooped, an eruption leaves each unit where it was recorded, in every second" {
  set_time_limit(3m)
  var digest = 0
  watch(3, (_, eruption) => {
    if eruption.field.ticks % 30 == 0 { digest = digest_of(eruption.field.rock, earlier: digest) }
  })

  expect digest == 532_757_752
}
