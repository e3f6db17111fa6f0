import shading { vec2 }

import /site/src/lava/samples { add_lava, at, plain, plot }

test "still lava is purple, running lava is yellow, and a crust near bursting is blue" {
  var field = plain(), drift = List.filled(plot.size(), vec2(0, 0))
  add_lava(edit field, at(3, 5), 500, warmth: 0)
  add_lava(edit field, at(6, 5), 500, warmth: 0)
  add_lava(edit field, at(9, 5), 5000, warmth: 0)
  drift[at(6, 5)] = vec2(0, 0.3)
  bytes = xray_of(field, drift)
  pixels = bytes.chunks(4).list()
  expect pixels[at(3, 5)] == [44, 16, 91, 235]
  expect pixels[at(6, 5)] == [255, 197, 44, 235]
  expect pixels[at(9, 5)] == [139, 255, 255, 235]
  expect pixels[at(12, 5)] == [0, 0, 0, 120]
}
