// Smooths a value that's known for each cell, so that the cells' square edges don't show.
import /site/src/lava/grid { Grid }

// Each value becomes the mean of those within `radius` columns and rows of it.
pub fn blurred(values: [F32], grid: Grid, radius: Int) -> List<F32> {
  var along_rows = List.filled(values.size, F32(0)), along_both = List.filled(values.size, F32(0))
  for row in 0..grid.rows {
    blur_line(values, edit along_rows, grid.columns, radius, column => row * grid.columns + column)
  }

  for column in 0..grid.columns {
    blur_line(along_rows, edit along_both, grid.rows, radius, row => row * grid.columns + column)
  }

  along_both
}

// A line's first and last values stand in for those beyond its ends.
fn blur_line(from: [F32], edit to: [F32], length: Int, radius: Int, cell_at: fn(Int) -> Int) {
  share = 1 / F32(2 * radius + 1)
  var sum: F32 = 0
  for i in -radius..=radius { sum += from[cell_at(i.clamp(0, length - 1))] }
  for i in 0..length {
    to[cell_at(i)] = sum * share
    sum += from[cell_at(min(i + radius + 1, length - 1))] - from[cell_at(max(i - radius, 0))]
  }
}

test "a spike is shared among the cells around it" {
  grid = Grid { columns: 5, rows: 4 }
  spread = blurred(List.filled_by(20, cell => if cell == 7 { F32(9) } else { 0 }), grid, 1)
  expect spread.map(value => value.round().to_int_clamped())
    == [0, 1, 1, 1, 0, 0, 1, 1, 1, 0, 0, 1, 1, 1, 0, 0, 0, 0, 0, 0]
}
