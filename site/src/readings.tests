import ./lava/samples { add_lava, at, beach, plain, ramp }

expect Readings.of(plain()) == Readings {}

test "the readings count every cell" {
  var field = beach()
  for column in [3, 12, 13] { add_lava(edit field, at(column, 5), 1000) }
  for column in [3, 12, 13] { field.rock.set(at(column, 5), 400) }
  readings = Readings.of(field)
  expect readings == Readings { molten: 1800, solid: 1200, erupted: 3000, new_land_cells: 2 }
  expect readings.new_land_text() == "0.02 m²"
}

test "a gob's molten part counts as molten, and its set part as solid" {
  var field = plain()
  add_lava(edit field, at(3, 5), 1000)
  field.rock.scoop([at(3, 5)], 600)
  field.rock.age_gob(50)
  expect Readings.of(field)
    == Readings { molten: 800, solid: 200, erupted: 1000, gob: Gob { units: 600, age: 50 } }
}

test "the strain is that of the crust that's nearest to bursting" {
  var field = plain()
  add_lava(edit field, at(3, 5), 500, warmth: 0)
  add_lava(edit field, at(6, 5), 2000, warmth: 0)
  add_lava(edit field, at(9, 5), 1000, warmth: 0)
  add_lava(edit field, at(12, 5), 9000)
  expect Readings.of(field).strain == 320_000 / crust.strength(field, at(6, 5))
}
