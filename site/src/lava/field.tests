import ./samples { add_lava, at, beach }

test "only set rock that stands out of what was sea is new land" {
  var field = beach()
  for column in [5, 12, 14, 18] { add_lava(edit field, at(column, 5), 500) }
  for column in [5, 12, 18] { field.rock.set(at(column, 5), 500) }
  expect field.new_land() == 1
}
