import ./field { ticks_per_second }
import ./samples { add_lava, at, plain, ramp }

test "pressure counts the lava, the crust's load and the drop beyond" {
  var field = Field(ramp(50_000, 300))
  add_lava(edit field, at(5, 5), 1000, warmth: 0)
  expect pressure(field, at(5, 5)) == 1000 + 600 + 300
}

test "nothing gives way on bare ground, or under a crust that's strong enough" {
  var field = plain()
  expect weakest_spot(field) is none
  add_lava(edit field, at(5, 5), 1000, warmth: 0)
  expect weakest_spot(field) is none
}

test "the crust gives way where it's most overmatched, and not where pressure is highest" {
  var field = plain()
  field.ticks = 100 * ticks_per_second
  (ancient, young, shallow) = (at(3, 5), at(9, 5), at(15, 5))
  add_lava(edit field, ancient, 12_000, warmth: 0)
  add_lava(edit field, young, 10_000, warmth: 0)
  add_lava(edit field, shallow, 6000, warmth: 0)
  field.skin[young].formed_at = 95
  field.skin[shallow].formed_at = 100
  expect [ancient, young, shallow].all(cell => pressure(field, cell) > strength(field, cell))
  expect pressure(field, ancient) > pressure(field, young)
  expect strength(field, shallow) < strength(field, young)
  expect weakest_spot(field) == young
}

test "neither bare lava nor set rock has a crust to break" {
  var field = plain()
  add_lava(edit field, at(3, 5), 90_000)
  add_lava(edit field, at(9, 5), 90_000, warmth: 0)
  field.rock.set(at(9, 5), 90_000)
  expect weakest_spot(field) is none
}

test "a drop under water counts for half" {
  var field = Field(ramp(-1500, 0))
  add_lava(edit field, at(5, 5), 1000, warmth: 0)
  expect pressure(field, at(5, 5)) == 100 + 750
}
