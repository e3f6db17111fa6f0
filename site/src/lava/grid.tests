const small = Grid { columns: 6, rows: 5 }

expect small.point_of(14) == vec2(2, 2)
expect small.cell_at(vec2(2.4, 1.6)) == 14
expect small.neighbors(14) == [13, 15, 8, 20]
expect small.cells_near(vec2(2, 2), 1) == [8, 13, 14, 15, 20]
expect small.cells_near(vec2(0, 1), 1) == [7]
expect small.cells_near(vec2(-9, 40), 2) == []

test "no point is taken for a cell on the border" (x: F32, y: F32) {
  expect not small.is_border(small.cell_at(vec2(x, y)))
}
