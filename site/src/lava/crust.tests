import ./field { ticks_per_second }
import ./samples { add_lava, at, plain, plot, ramp }

test "pressure counts the lava, the crust's load and the fall beyond" {
  var field = Field(ramp(50_000, 300))
  add_lava(edit field, at(5, 5), 2000, warmth: 0)
  expect pressure(field, at(5, 5)) == 2000 + 1200 + 300
}

test "for lava that's too thin to spread, a fall counts only if there's lava below" {
  var field = Field(ramp(90_000, 7000))
  add_lava(edit field, at(5, 2), 1250)
  add_lava(edit field, at(5, 5), 1249)
  add_lava(edit field, at(5, 8), 1249)
  add_lava(edit field, at(6, 8), 1249)
  expect [2, 5, 8].map(row => pressure(field, at(5, row))) == [1250 + 7000, 0, 7000]
}

test "the fall is to the lowest of the four neighbors, whichever that is" {
  lowest = each(at(4, 5), at(6, 5), at(5, 4), at(5, 6))
  var field = plain()
  add_lava(edit field, at(5, 5), 2000, warmth: 0)
  for neighbor in [at(4, 5), at(6, 5), at(5, 4), at(5, 6)] { field.terrain.bed[neighbor] -= 100 }
  field.terrain.bed[lowest] -= 600
  expect pressure(field, at(5, 5)) == 2000 + 1200 + 700
}

test "rock beside the lava holds it up, whether it's molten or set, and so does the map's edge" {
  var field = plain()
  add_lava(edit field, at(1, 1), 2000, warmth: 0)
  add_lava(edit field, at(2, 1), 1700, warmth: 0)
  add_lava(edit field, at(1, 2), 1800, warmth: 0)
  field.rock.set(at(1, 2), 1800)
  expect pressure(field, at(1, 1)) == 300 + 1200
}

test "bare lava has no crust bearing down on it" {
  var field = plain()
  add_lava(edit field, at(5, 5), 2000)
  expect pressure(field, at(5, 5)) == 2000
}

test "the crust's load stops growing on a deep pond" {
  var field = plain()
  add_lava(edit field, at(5, 5), 20_000, warmth: 0)
  expect pressure(field, at(5, 5)) == 20_000 + 3600
}

test "any lava at all has a crust, once its skin has cooled to 0.16" {
  var field = plain()
  add_lava(edit field, at(3, 5), 1, warmth: 0.16)
  add_lava(edit field, at(6, 5), 90_000, warmth: 0)
  add_lava(edit field, at(9, 5), 4000, warmth: 0.161)
  expect [3, 6, 9, 12].map(column => has_crust(field, at(column, 5))) == [true, true, false, false]
}

fn strengths_after(seconds: Int) -> List<Int> {
  var field = plain()
  field.ticks = 500 * ticks_per_second
  formed_at = field.now()
  for edit patch in field.skin { patch.formed_at = formed_at }
  field.ticks += seconds * ticks_per_second
  List.filled_by(plot.size(), cell => strength(field, cell))
}

test "a crust has weak spots, which are up to a fifth weaker, and scattered across it" {
  strengths = strengths_after(0)
  expect strengths.all(it => 3680 <= it <= 4600)
  for low in 3680..4600 by 230 { expect strengths.count(it => low <= it < low + 230) > 35 }
  for row in strengths.chunks(plot.columns) {
    expect row.any(it => it < 4000) and row.any(it => it > 4280)
  }
}

test "a crust gets stronger with the root of its age, and its weak spots stay where they are" {
  (seconds, flawless) = each((1, 5250), (4, 5900), (100, 11_100), (10_000, 69_600))
  (young, aged) = (strengths_after(0), strengths_after(seconds))
  for cell, it in aged {
    expect (F64(it) / F64(young[cell])).is_near(F64(flawless) / 4600.0, 0.005)
  }
}

test "along a front that's the same all over, it's the weakest spot that gives way" {
  var field = plain()
  front = List.filled_by(18, column => at(column + 1, 5))
  for cell in front { add_lava(edit field, cell, 2500, warmth: 0) }
  expect front.all(cell => pressure(field, cell) == 4000)
  expect 2 <= front.count(cell => strength(field, cell) < 4000) <= 9
  expect weakest_spot(field) == front.min_by(cell => strength(field, cell))
}

test "nothing gives way on bare ground, or under a crust that's strong enough" {
  var field = plain()
  expect weakest_spot(field) is none
  add_lava(edit field, at(5, 5), 2000, warmth: 0)
  expect weakest_spot(field) is none
}

test "the crust gives way where it's most overmatched, and not where pressure is highest" {
  var field = plain()
  field.ticks = 100 * ticks_per_second
  (ancient, young, shallow) = (at(3, 5), at(9, 5), at(15, 5))
  add_lava(edit field, ancient, 12_000, warmth: 0)
  add_lava(edit field, young, 10_000, warmth: 0)
  add_lava(edit field, shallow, 6000, warmth: 0)
  field.skin[young].formed_at = 95
  field.skin[shallow].formed_at = 100
  expect [ancient, young, shallow].all(cell => pressure(field, cell) > strength(field, cell))
  expect pressure(field, ancient) > pressure(field, young)
  expect strength(field, shallow) < strength(field, young)
  expect weakest_spot(field) == young
}

test "neither bare lava nor set rock has a crust to break" {
  var field = plain()
  add_lava(edit field, at(3, 5), 90_000)
  add_lava(edit field, at(9, 5), 90_000, warmth: 0)
  field.rock.set(at(9, 5), 90_000)
  expect weakest_spot(field) is none
}

test "a fall under water counts for half" {
  var field = Field(ramp(-2500, 0))
  add_lava(edit field, at(5, 5), 2000, warmth: 0)
  expect pressure(field, at(5, 5)) == 700 + 1250
}
