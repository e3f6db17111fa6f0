import /site/src/lava/samples { ramp }

data Shade { red: Int, green: Int, blue: Int }

fn shade_at(painter: Painter, column: Int, row: Int) -> Shade {
  start = (row * painter.ground.width + column) * pixels_per_cell * 4
  bytes = painter.pixels[start..]
  Shade { red: bytes[0], green: bytes[1], blue: bytes[2] }
}

fn painted(field: Field) -> Painter {
  var painter = Painter(field.terrain, 1)
  painter.paint(field)
  painter
}

test "the sea is painted just where the ground is below it" {
  painter = painted(Field(ramp(50_000, 5000)))
  (land, sea) = (shade_at(painter, 8, 5), shade_at(painter, 12, 5))
  expect sea.blue > 2 * sea.red
  expect land.blue < 2 * land.red
}
