// Small, plain landscapes for the tests.
import ./field { Field }
import ./grid { Grid }
import ./skin { Patch }
import ./terrain { Terrain }

pub const plot = Grid { columns: 20, rows: 11 }

pub fn at(column: Int, row: Int) -> Int { row * plot.columns + column }

// An even slope, which is `top` high at its west edge and falls by `drop` with each column.
pub fn ramp(top: Int, drop: Int) -> Terrain {
  bed = List.filled_by(plot.size(), cell => top - drop * (cell % plot.columns))
  Terrain { grid: plot, bed, vent: at(4, 5) }
}

pub fn plain() -> Field { Field(ramp(50_000, 0)) }

pub fn add_lava(edit field: Field, cell: Int, units: Int, warmth: F32 = 1) {
  field.rock.erupt(cell, units)
  field.skin[cell] = Patch { warmth }
}
