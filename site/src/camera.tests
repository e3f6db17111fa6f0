const map = Grid { columns: 201, rows: 101 }

expect grid_for(vec2(1000, 500)) == map
expect grid_for(vec2(500, 1000)) == map
expect grid_for(vec2(0, 0)) == Grid { columns: 151, rows: 52 }
expect grid_for(vec2(4000, 2000)) == Grid { columns: 261, rows: 131 }
expect grid_for(vec2(3000, 3000)) == Grid { columns: 184, rows: 184 }

expect Camera(map, vec2(800, 400)).to_stage(vec2(20, 50)) == vec2(80, 200)
expect Camera(map, vec2(400, 800)).to_stage(vec2(20, 50)) == vec2(200, 80)
expect Camera(map, vec2(800, 200)).to_stage(vec2(20, 50)) == vec2(240, 100)

test "a point is found where it's drawn" (width: u8, height: u8, x: u8, y: u8) {
  camera = Camera(map, vec2(F32(width) + 300, F32(height) + 300))
  point = vec2(F32(x), F32(y))
  expect (camera.to_map(camera.to_stage(point)) - point).length() < 0.01
}

type Pixels = Int where 1 <= it <= 8000

test "any map shows whole in any window, centered, unstretched and as large as fits" (
  opened: (Pixels, Pixels),
  resized: (Pixels, Pixels),
) {
  grid = grid_for(vec2(F32(opened.0), F32(opened.1)))
  stage_size = vec2(F32(resized.0), F32(resized.1))
  camera = Camera(grid, stage_size)
  (length, breadth) = (F32(grid.columns - 1), F32(grid.rows - 1))
  (first, last) = (camera.to_stage(vec2(0, 0)), camera.to_stage(vec2(length, breadth)))

  // Neither margin is less than nothing, and one of them is nothing.
  expect min(first.x, first.y).abs() < 0.01
  expect (stage_size - last - first).length() < 0.01

  // The slope runs along the longer side.
  size = last - first
  (along, across) = if stage_size.y > stage_size.x { (size.y, size.x) } else { (size.x, size.y) }
  expect (along * breadth / length - across).abs() < 0.01
}
