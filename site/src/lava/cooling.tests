import ./field { ticks_per_second }
import ./samples { add_lava, at, beach, plain, ramp }

// Returns how hard the cell was quenched at each tick.
fn leave(edit field: Field, cell: Int, seconds: Int, speed: F32 = 0) -> List<F32> {
  var quenches = List<F32>()
  for _ in 0..seconds * ticks_per_second {
    quenches.push(cool(edit field, cell, speed))
    field.ticks += 1
  }

  quenches
}

test "still lava sets in under a minute, but a running tube stays open" {
  var field = plain()
  add_lava(edit field, at(3, 5), 4000)
  add_lava(edit field, at(9, 5), 4000)
  _ = leave(edit field, at(3, 5), 60)
  _ = leave(edit field, at(9, 5), 60, speed: 3)
  expect field.rock.solid[at(3, 5)] == 4000 and field.rock.solid[at(9, 5)] == 0
}

test "the sea sets lava in bursts, long before the air would" {
  var field = beach()
  add_lava(edit field, at(3, 5), 4000)
  add_lava(edit field, at(10, 5), 4000)
  inland = leave(edit field, at(3, 5), 15)
  shore = leave(edit field, at(10, 5), 15)
  expect field.is_molten(at(3, 5)) and inland.all(quench => quench == 0)
  expect not field.is_molten(at(10, 5))
  first_wave = shore[..4 * ticks_per_second]
  expect first_wave.any(quench => quench > 0.9) and first_wave.any(quench => quench == 0)
}

test "lava doesn't begin to set until it has a crust, which comes sooner at the shore" {
  var field = beach()
  add_lava(edit field, at(3, 5), 4000)
  add_lava(edit field, at(10, 5), 4000)
  _ = leave(edit field, at(3, 5), 4)
  _ = leave(edit field, at(10, 5), 4)
  expect not field.skin[at(3, 5)].is_crust() and field.rock.solid[at(3, 5)] == 0
  expect field.skin[at(10, 5)].is_crust()
}

test "no tube stays open under the sea, so lava piles up at the shore" {
  var field = Field(ramp(-9000, 0))
  add_lava(edit field, at(9, 5), 4000, warmth: 0)
  _ = leave(edit field, at(9, 5), 4, speed: 3)
  expect not field.is_molten(at(9, 5))
}
