import shading { vec2 }

import ./lava/samples { ramp }

// A pool that's some twelve cells across, at the west end of level ground.
fn pool() -> Eruption {
  var eruption = Eruption(ramp(50_000, 0))
  for _ in 0..20 { _ = eruption.tick(15_000) }
  eruption
}

const in_lava = vec2(4, 5)
const on_ground = vec2(18, 5)

test "each press has one first poke, and one first poke in lava" {
  var eruption = pool(), grip = Grip()
  way = [(1, on_ground), (1, on_ground), (1, in_lava), (1, on_ground), (1, in_lava), (2, in_lava)]
  deeds = way.map(((number, at)) => grip.prod(edit eruption, Prod { at, press: Press { number } }))
  pokes = deeds.filter_map(deed => if deed is :poke(poke) { poke } else { none })
  expect pokes.map(poke => poke.is_first) == [true, false, false, false, false, true]
  expect pokes.map(poke => poke.is_first_lava) == [false, false, true, false, false, true]
}

const scooping = Press { number: 1, scoops: true }

test "a drag gathers from where it first finds lava, and only in the ticks that it spends there" {
  var eruption = pool(), grip = Grip()
  _ = grip.prod(edit eruption, Prod { at: on_ground, press: scooping })
  grip.tick(edit eruption, :on_map(on_ground))
  expect eruption.field.rock.gob.is_empty()

  for x in [4, 3, 4, 5] {
    _ = grip.prod(edit eruption, Prod { at: vec2(F32(x), 5), press: scooping })
  }

  expect eruption.field.rock.gob.units == 60_000
  for hold in [Hold.on_map(in_lava), :on_map(on_ground), :in_margin, :on_map(vec2(5, 6))] {
    grip.tick(edit eruption, hold)
  }

  expect eruption.field.rock.gob.units == 68_000 and eruption.field.rock.gob.solid() == 0
}

test "a second press drops the gob even before a tick has passed, and then does nothing" {
  press = Press { number: 2, scoops: each(false, true) }
  var eruption = pool(), grip = Grip()
  _ = grip.prod(edit eruption, Prod { at: in_lava, press: scooping })
  expect grip.prod(edit eruption, Prod { at: on_ground, press }) is :drop(_)

  before = (eruption.field.rock, eruption.wounds)
  for _ in 0..3 {
    expect grip.prod(edit eruption, Prod { at: vec2(2, 2), press }) is :nothing
    grip.tick(edit eruption, :on_map(vec2(2, 2)))
  }

  expect (eruption.field.rock, eruption.wounds) == before and eruption.field.rock.gob.is_empty()
}
