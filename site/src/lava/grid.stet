// The map is a grid of square cells, numbered row by row. Points on it are measured in cells, and
// a cell's middle is at its column and row. The slope falls from west to east.
import shading { Vec2, vec2 }

pub const cells_per_square_meter = 100

// A side needs a cell between its two borders.
pub type Side = Int where it >= 3

pub data Grid { columns: Side, rows: Side }

pub fn Grid.size(self) -> Int { @columns * @rows }

pub fn Grid.point_of(self, cell: Int) -> Vec2 { vec2(F32(cell % @columns), F32(cell / @columns)) }

// The map reaches from the first cell's middle to the last one's.
pub fn Grid.extent(self) -> Vec2 { vec2(F32(@columns - 1), F32(@rows - 1)) }

// A point that's worked out from the map's very edge may be rounded to just outside it.
const edge_slack: F32 = 0.01

pub fn Grid.has(self, point: Vec2) -> Bool {
  -edge_slack <= point.x <= @extent().x + edge_slack
    and -edge_slack <= point.y <= @extent().y + edge_slack
}

// Lava stays off the outermost cells, so a cell that it's in always has four neighbors.
pub fn Grid.is_border(self, cell: Int) -> Bool {
  (column, row) = (cell % @columns, cell / @columns)
  column == 0 or column == @columns - 1 or row == 0 or row == @rows - 1
}

pub fn Grid.neighbors(self, cell: Int) -> [Int; 4] {
  [cell - 1, cell + 1, cell - @columns, cell + @columns]
}

pub spec fn Grid.touches(self, cell: Int, other: Int) -> Bool {
  other == cell or (other - cell).abs() == 1 or (other - cell).abs() == @columns
}

// The nearest cell that isn't on the border.
pub fn Grid.cell_at(self, point: Vec2) -> Int {
  column = point.x.round().to_int_clamped(1, @columns - 2)
  row = point.y.round().to_int_clamped(1, @rows - 2)
  row * @columns + column
}

pub spec fn Grid.is_near(self, cell: Int, center: Vec2, radius: F32) -> Bool {
  (@point_of(cell) - center).length() <= radius
}

// In particular, no cell is there twice.
pub spec fn is_ascending(cells: [Int]) -> Bool {
  every later in 0..cells.size {
    every earlier in 0..later { cells[earlier] < cells[later] }
  }
}

// The cells of a disc, apart from any on the border.
pub fn Grid.cells_near(self, center: Vec2, radius: F32) -> List<Int> {
  claim every cell in result { @is_near(cell, center, radius) }
  claim is_ascending(result)

  first = @cell_at(center - vec2(radius, radius))
  last = @cell_at(center + vec2(radius, radius))
  var cells = List<Int>()
  for row in first / @columns..=last / @columns {
    // The cells that are already listed are all in earlier rows.
    invariant is_ascending(cells) and every cell in cells { cell < row * @columns }

    for column in first % @columns..=last % @columns {
      // Each cell comes after all those that are already listed.
      invariant is_ascending(cells) and every cell in cells { cell < row * @columns + column }

      cell = row * @columns + column
      if (@point_of(cell) - center).length() <= radius { cells.push(cell) }
    }
  }

  cells
}
