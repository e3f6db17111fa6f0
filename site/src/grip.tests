import shading { vec2 }

import ./lava/samples { ramp }

// A pool that's some twelve cells across, at the west end of level ground.
fn pool() -> Eruption {
  var eruption = Eruption(ramp(50_000, 0))
  for _ in 0..20 { _ = eruption.tick(15_000) }
  eruption
}

const in_lava = vec2(4, 5)
const on_ground = vec2(18, 5)

test "each press has one first poke, and one first poke in lava" {
  var eruption = pool(), grip = Grip()
  way = [(1, on_ground), (1, on_ground), (1, in_lava), (1, on_ground), (1, in_lava), (2, in_lava)]
  pokes = way.map(((number, at)) => grip.prod(edit eruption, Prod { at, press: Press { number } }))
  expect pokes.map(poke => poke.is_first) == [true, false, false, false, false, true]
  expect pokes.map(poke => poke.is_first_lava) == [false, false, true, false, false, true]
}
