// Plain landscapes, and other things that the tests of the rules share.
import ./field { Field }
import ./grid { Grid }
import ./rock { Rock }
import ./skin { Patch }
import ./terrain { Terrain }

pub const plot = Grid { columns: 20, rows: 11 }

// This has room for a whole flow.
pub const wide_plot = Grid { columns: 64, rows: 48 }

pub fn at(column: Int, row: Int) -> Int { row * plot.columns + column }

// An even slope, which is `top` high at its west edge and `fall` lower with each column.
pub fn ramp(top: Int, fall: Int) -> Terrain {
  bed = List.filled_by(plot.size(), cell => top - fall * (cell % plot.columns))
  Terrain { grid: plot, bed, vent: at(4, 5) }
}

pub fn level_ground(grid: Grid, height: Int, vent: Int) -> Terrain {
  Terrain { grid, bed: List.filled(grid.size(), height), vent }
}

pub fn plain() -> Field { Field(ramp(50_000, 0)) }

// The sea begins at column 11.
pub fn beach() -> Field { Field(ramp(1000, 100)) }

pub fn add_lava(edit field: Field, cell: Int, units: Int, warmth: F32 = 1) {
  field.rock.erupt(cell, units)
  field.skin[cell] = Patch { warmth }
}

// Lava of an even depth with a cold crust, all over level ground.
pub fn sheet(depth: Int) -> Field {
  var field = plain()
  for cell in 0..plot.size() {
    if not plot.is_border(cell) { add_lava(edit field, cell, depth, warmth: 0) }
  }

  field
}

// A cell of lava with a cold crust, all by itself on level ground.
pub fn puddle(depth: Int) -> Field {
  var field = plain()
  add_lava(edit field, at(9, 5), depth, warmth: 0)
  field
}

// Puts a full gob on the stick, which has been setting for `ticks`, and leaves the map as it was.
pub fn load_gob(edit field: Field, ticks: Size) {
  // The ledger fills a gob only from a cell. This one is on the border, where there's no other lava
  // to take, so it's empty again afterward.
  corner = 0
  field.rock.erupt(corner, 180_000)
  field.rock.scoop([corner], 180_000)
  field.rock.age_gob(ticks)
}

// A number that changes if any unit is in another cell, or has set when it hadn't. To cover several
// moments, pass the last one's digest as `earlier`.
//
// A recorded digest guards against a change to the flow that nobody meant, however small. It
// doesn't say that the flow is right, so record a new one if you do mean to change how lava moves
// or sets.
pub fn digest_of(rock: Rock, earlier: Int = 0) -> Int {
  var digest = earlier
  for cell, units in rock.molten {
    digest = (digest * 31 + units * 7 + rock.solid[cell]) % 1_000_000_007
  }

  digest
}
