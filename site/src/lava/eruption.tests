import ./gob { Age }
import ./samples {
  add_lava, at, level_ground, load_gob, plain, plot, puddle, ramp, sheet, wide_plot,
}

// An eruption that goes on from a field that a test has laid out.
pub fn erupting(field: Field) -> Eruption {
  var eruption = Eruption(field.terrain)
  eruption.field = field
  eruption
}

// The same, with a full gob on the stick that has been setting for `ticks`.
pub fn loaded(take field: Field, ticks: Size) -> Eruption {
  load_gob(edit field, ticks)
  erupting(field)
}

// Returns the number of unprompted breakouts.
pub fn run(edit eruption: Eruption, seconds: Int, supply: Size) -> Int {
  var breakouts = 0
  for _ in 0..seconds * ticks_per_second {
    if eruption.tick(supply).breakout is not none { breakouts += 1 }
  }

  breakouts
}

// A pool on level ground, whose edge has crusted over while the vent goes on filling it.
fn sealed_pool() -> Eruption {
  vent = wide_plot.cell_at(vec2(30, 24))
  var eruption = Eruption(level_ground(wide_plot, 9000, vent))
  _ = run(edit eruption, 20, 3000)
  eruption
}

test "a poke lets out a lobe where the crust would otherwise have held" {
  var left = sealed_pool(), poked = sealed_pool()
  _ = run(edit left, 3, 3000)
  southward = wide_plot.columns
  held = poked.field.active_cells().filter(cell => {
    crust.has_crust(poked.field, cell) and not left.field.is_molten(cell + southward)
  })

  edge = held.last() else panic("some of the edge holds")
  expect poked.poke(wide_plot.point_of(edge)) == :crust
  _ = run(edit poked, 3, 3000)
  beyond = edge + 2 * southward
  expect poked.field.is_molten(beyond) and not left.field.is_molten(beyond)
}

test "a cold crust stays put while lava runs beneath it" {
  set_time_limit(120s)
  var eruption = Eruption(Terrain.generate(wide_plot, 3))
  _ = run(edit eruption, 30, 5000)
  before = eruption.field.skin
  _ = eruption.tick(5000)
  roof = eruption.field.active_cells().filter(cell => {
    is_cold = wide_plot.neighbors(cell).all(other => before[other].warmth < 0.05)
    is_cold and eruption.drift[cell].length() > 0.01
  })

  expect roof.size > 20
  expect roof.all(cell => eruption.field.skin[cell].traveled == before[cell].traveled)
}

test "a flow carries its skin downhill, rolls it out ahead, and crumples it at the front" {
  var eruption = Eruption(ramp(50_000, 600))
  for row in 1..plot.rows - 1 {
    for column in 1..5 { add_lava(edit eruption.field, at(column, row), 8000) }
  }

  expect run(edit eruption, 3, 0) == 0

  // The front has come four cells, and has stalled there.
  expect eruption.field.is_molten(at(8, 5)) and not eruption.field.is_molten(at(9, 5))
  patches = eruption.field.skin
  (behind, front, ahead) = (patches[at(3, 5)], patches[at(8, 5)], patches[at(9, 5)])
  expect 2 < front.traveled.x < 4 and front.traveled.y.abs() < 0.5
  expect behind.crumple == 0 and front.crumple > 0.5
  expect ahead.traveled == front.traveled
}

test "left alone, a flow breaks out again and again, and builds land" {
  set_time_limit(120s)
  var eruption = Eruption(Terrain.generate(wide_plot, 3))
  expect run(edit eruption, 60, 5000) >= 5
  expect eruption.field.new_land() > 0
}

test "once it has all set, no poke moves it, but the vent can cover it again" {
  set_time_limit(120s)
  var eruption = sealed_pool()
  _ = run(edit eruption, 60, 0)
  before = eruption.field.rock.solid
  expect before.sum() == 20 * 30 * 3000
  expect eruption.poke(vec2(30, 24)) == :set_rock
  _ = run(edit eruption, 2, 0)
  expect eruption.field.rock.solid == before
  _ = run(edit eruption, 1, 4000)
  expect eruption.poke(vec2(31, 24)) == :bare_lava
}

test "the stick tells the ground from the sea, and opens nothing in either" {
  var eruption = Eruption(ramp(1000, 100))
  expect eruption.poke(vec2(3, 3)) == :ground
  expect eruption.poke(vec2(17, 3)) == :sea
  expect eruption.holes.is_empty()
}

test "the thinnest rock that has set is still rock to the stick" {
  var eruption = erupting(puddle(1))
  _ = eruption.tick(0)
  expect eruption.poke(vec2(9, 5)) == :set_rock and eruption.holes.is_empty()
}

test "a stick that's wiggled in a hole keeps just that one open" {
  var eruption = Eruption(ramp(50_000, 0))
  _ = run(edit eruption, 1, 5000)
  for x in [4, 5, 3, 4] { _ = eruption.poke(vec2(F32(x), 5)) }
  expect eruption.holes.map(hole => plot.point_of(hole.cell)) == [vec2(4, 5)]
}

// Lava with a cold crust, all along the middle row of level ground.
fn crusted_row() -> Eruption {
  var eruption = Eruption(ramp(50_000, 0))
  for column in 1..plot.columns - 1 { add_lava(edit eruption.field, at(column, 5), 1000, 0) }
  eruption
}

test "each poke leaves its own hole, which heals in its own time" {
  var eruption = crusted_row()
  _ = eruption.poke(vec2(3, 5))
  _ = run(edit eruption, 2, 0)
  _ = eruption.poke(vec2(15, 5))
  expect eruption.holes.map(hole => hole.cell) == [at(3, 5), at(15, 5)]
  _ = run(edit eruption, 1, 0)
  expect [at(3, 5), at(15, 5)].all(cell => eruption.field.skin[cell].warmth > 0.9)
  expect eruption.holes.map(hole => hole.cell) == [at(15, 5)]
}

test "poking an open hole renews it, even with an older one in reach" {
  var eruption = crusted_row()
  _ = eruption.poke(vec2(9, 5))
  _ = eruption.poke(vec2(11.4, 6))
  _ = run(edit eruption, 2, 0)
  expect eruption.holes.map(hole => hole.cell) == [at(9, 5), at(11, 5)]
  _ = eruption.poke(vec2(11, 5))
  _ = run(edit eruption, 2, 0)
  expect eruption.holes.map(hole => hole.cell) == [at(11, 5)]
}

test "the stick finds the nearest lava within two and a half cells" {
  var eruption = crusted_row()
  expect eruption.poke(vec2(9, 7.6)) == :ground
  expect eruption.poke(vec2(9, 7.5)) == :crust
  expect eruption.poke(vec2(14.4, 4)) == :crust
  expect eruption.holes.map(hole => hole.cell) == [at(9, 5), at(14, 5)]
}

type Step = feed(u16) | poke(i8, i8) | scoop(i8, i8) | carry(u8) | drop(u8, u8)
type Steps = List<Step> where it.size <= 8

test "whatever anyone does, the rock adds up and what has set stays" (steps: Steps) {
  set_time_limit(120s)
  var eruption = Eruption(ramp(700, 100)), supplied = 0
  for step in steps {
    before = eruption.field.rock.solid
    match step {
      :poke(x, y) => _ = eruption.poke(vec2(F32(x), F32(y)))
      :scoop(x, y) => if eruption.field.rock.gob.age == 0 { eruption.scoop(vec2(F32(x), F32(y))) }
      :carry(ticks) => for _ in 0..ticks { eruption.age_gob() }
      :drop(x, y) => _ = eruption.drop(vec2(F32(x), F32(y)).min(plot.extent()))
      :feed(supply) => {
        for _ in 0..20 { _ = eruption.tick(supply) }
        supplied += 20 * Int(supply)
      }
    }

    rock = eruption.field.rock
    expect rock.molten.sum() + rock.solid.sum() + rock.gob.units == supplied
    for cell, units in before { expect rock.solid[cell] >= units }
    expect eruption.field.terrain == ramp(700, 100)
  }
}

// How many ticks go by before the hole at `cell` heals. All that time, the lava there is bare.
fn ticks_open(edit eruption: Eruption, cell: Int) -> Int {
  var ticks = 0
  while eruption.holes.any(hole => hole.cell == cell) {
    _ = eruption.tick(0)
    ticks += 1
    expect eruption.field.skin[cell].warmth > 0.45
  }

  ticks
}

test "a breakout bares the lava for a second and two thirds, and a poke for three" {
  var bursting = erupting(puddle(9000)), quiet = erupting(puddle(1000))
  for _ in 1..18 { expect bursting.tick(0).breakout is none }
  expect bursting.tick(0).breakout == at(9, 5)
  expect ticks_open(edit bursting, at(9, 5)) == 50

  expect quiet.poke(vec2(9, 5)) == :crust
  expect ticks_open(edit quiet, at(9, 5)) == 90
}

test "the crust is tested every 18 ticks, and its worst places give way first" {
  var eruption = Eruption(ramp(50_000, 0)), breakouts = List<(Int, Int)>()
  add_lava(edit eruption.field, at(2, 2), 9000, warmth: 0)
  add_lava(edit eruption.field, at(17, 8), 15_000, warmth: 0)
  for tick in 1..=60 {
    if eruption.tick(0).breakout is some(cell) { breakouts.push((tick, cell)) }
  }

  expect breakouts == [(18, at(17, 8)), (36, at(2, 2))]
}

test "a film of lava that's left on the cone's wall sets, and doesn't burst" {
  var eruption = Eruption(ramp(200_000, 7000))
  add_lava(edit eruption.field, at(9, 5), 600, warmth: 0)
  expect run(edit eruption, 10, 0) == 0
  expect eruption.field.rock.solid[at(9, 5)] == 600
}

type Depth = Int where 1 <= it <= 4000
type Spill { column: u8, row: u8, depth: Depth }
type Spills = List<Spill> where it.size <= 4

test "on any slope, lava that's left alone sets, and never bursts in vain" (
  fall: u16,
  spills: Spills,
) {
  set_time_limit(120s)
  var eruption = Eruption(ramp(2_000_000, fall))
  for spill in spills {
    cell = at(1 + spill.column % 18, 1 + spill.row % 9)
    add_lava(edit eruption.field, cell, spill.depth, warmth: 0)
  }

  // If a place bursts again, some lava has come or gone since the last time.
  var surfaces = Map<Int, Int>()
  while eruption.field.rock.molten.sum() > 0 {
    expect eruption.field.now() < 120
    cell = eruption.tick(0).breakout else continue
    expect surfaces.get(cell) != eruption.field.surface(cell)
    surfaces[cell] = eruption.field.surface(cell)
  }
}

test "a gob starts at 60,000 units and grows by 4,000 to 180,000, from within 3.4 cells" {
  var eruption = erupting(sheet(9000))
  for later in 0..=40 {
    eruption.scoop(vec2(9, 5))
    expect eruption.field.rock.gob == Gob { units: min(60_000 + 4000 * later, 180_000) }
  }

  expect eruption.field.rock.molten.count(units => 0 < units < 9000) == 37
  expect eruption.field.rock.molten[at(12, 6)] < 4200
    and eruption.field.rock.molten[at(12, 7)] == 9000
}

test "a scoop takes what there is, and nothing unless the stick is in lava" {
  var eruption = crusted_row()
  eruption.scoop(vec2(9, 7.6))
  expect eruption.field.rock.gob.is_empty()
  eruption.scoop(vec2(9, 5))
  expect eruption.field.rock.gob.units == 7000
  eruption.scoop(vec2(9, 5))
  expect eruption.field.rock.gob.units == 7000
  eruption.scoop(vec2(11, 5))
  expect eruption.field.rock.gob.units == 9000
}

test "a twin thins the lava within 3.4 cells evenly, and its set part counts as solid at once" {
  (age, solid) = each((0, 0), (60, 14_800), (150, 37_000))
  var eruption = erupting(sheet(9000))
  original = Gob { units: 37_000, age: Age(age) }
  expect eruption.twin(original, vec2(9, 5))
  rock = eruption.field.rock
  expect rock.gob == original and rock.all_solid() == solid and eruption.holes.is_empty()
  expect rock.molten.count(units => units == 8000) == 37 and rock.molten[at(12, 7)] == 9000
}

test "a twin is whole or isn't made at all, and needs no lava at the very middle of its source" {
  (units, y, is_made) = each((7000, 5, true), (7001, 5, false), (3000, 8, true), (1, 9, false))
  var eruption = crusted_row()
  before = eruption.field.rock
  expect eruption.twin(Gob { units: Size(units), age: 150 }, vec2(9, F32(y))) == is_made
  expect if is_made {
    eruption.field.rock.gob.units == units
  } else {
    eruption.field.rock == before
  }
}
