// The readings are counted afresh from the cells for each frame. The page's figures, its gauge and
// its news all come from them.
import ./lava/crust
import ./lava/field { Field }
import ./lava/gob { Gob }
import ./lava/grid { cells_per_square_meter }
import ./lava/rock { units_set }

pub data Readings {
  molten: Int = 0,
  solid: Int = 0,
  erupted: Int = 0,
  // Its two parts are counted in `molten` and `solid`.
  gob: Gob = Gob {},
  new_land_cells: Int = 0,
  // Those of them that gobs made by landing there.
  heaped_land_cells: Int = 0,
  // The highest pressure under any crust, as a percentage of that crust's strength.
  strain: Int = 0,
}

pub fn Readings.of(field: Field) -> Readings {
  claim result.molten + result.solid == result.erupted
  claim result.erupted == field.rock.erupted
  claim result.solid == units_set(field.rock)
  claim result.gob == field.rock.gob

  Readings {
    molten: field.rock.all_molten(),
    solid: field.rock.all_solid(),
    erupted: field.rock.erupted,
    gob: field.rock.gob,
    new_land_cells: field.new_land(),
    heaped_land_cells: field.heaped_land,
    strain: highest_strain(field),
  }
}

pub fn Readings.new_land_text(self) -> Text {
  "{(F64(@new_land_cells) / F64(cells_per_square_meter)).to_fixed(2)} m²"
}

pub fn Readings.has_flowed_to_sea(self) -> Bool { @new_land_cells > @heaped_land_cells }

pub fn Readings.gob_text(self) -> Text? {
  if @gob.is_empty() { return none }
  "{@gob.units.with_commas()} on the stick, {100 * @gob.solid() / @gob.units}% set"
}

fn highest_strain(field: Field) -> Int {
  var highest = 0
  for cell in 0..field.skin.size { highest = max(highest, crust.strain(field, cell)) }
  highest
}
