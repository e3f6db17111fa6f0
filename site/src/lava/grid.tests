const small = Grid { columns: 6, rows: 5 }

expect small.point_of(14) == vec2(2, 2)
expect small.cell_at(vec2(2.4, 1.6)) == 14
expect small.neighbors(14) == [13, 15, 8, 20]
expect small.cells_near(vec2(2, 2), 1) == [8, 13, 14, 15, 20]
expect small.cells_near(vec2(0, 1), 1) == [7]
expect small.cells_near(vec2(-9, 40), 2) == []

test "no point is taken for a cell on the border" (x: F32, y: F32) {
  expect not small.is_border(small.cell_at(vec2(x, y)))
}

test "a disc has every cell in its radius that's off the border" (x: i8, y: i8, reach: u8) {
  (center, radius) = (vec2(F32(x), F32(y)) / 10, F32(reach) / 20)
  inside = [7, 8, 9, 10, 13, 14, 15, 16, 19, 20, 21, 22]
  expected = inside.filter(cell => (vec2(F32(cell % 6), F32(cell / 6)) - center).length() <= radius)
  expect small.cells_near(center, radius) == expected
}
