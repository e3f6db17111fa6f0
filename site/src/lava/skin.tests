// One row of eight cells, numbered 11 to 18, inside a border.
const channel = Grid { columns: 10, rows: 3 }
const row = [11, 12, 13, 14, 15, 16, 17, 18]

fn eastward(speed_at: fn(Int) -> F32) -> List<Vec2> {
  List.filled_by(channel.size(), cell => vec2(speed_at(cell), 0))
}

fn even_skin(warmth: F32) -> List<Patch> { List.filled(channel.size(), Patch { warmth }) }

test "bare lava is runny for a second, and has a crust within five" {
  var patch = Patch.bare(0)
  patch.cool(1)
  expect patch.softness() == 1 and not patch.is_crust()
  patch.cool(4)
  expect patch.softness() == 0 and patch.is_crust()
}

test "skin is carried downstream, and stays smooth at a steady speed" {
  var skin = even_skin(0.5)
  skin[12].formed_at = 7
  for _ in 0..3 { carry(edit skin, channel, row, eastward(_ => 1)) }
  expect row.filter(cell => skin[cell].formed_at == 7) == [15]
  expect skin[15].traveled == vec2(3, 0)
  expect skin.all(patch => patch.crumple == 0)
}

test "ropes are carried along with the skin" {
  var skin = even_skin(0.5)
  skin[12].crumple = 0.5
  for _ in 0..3 { carry(edit skin, channel, row, eastward(_ => 1)) }
  expect row.filter(cell => skin[cell].crumple > 0) == [15]
}

test "warm skin takes on the lava's speed, and a cold crust none of it" {
  expect Patch { warmth: 0.4 }.drag() == 1 and Patch { warmth: 0.09 }.drag() == 0
}

test "skin crumples just where the flow slows" {
  var skin = even_skin(0.5)
  carry(edit skin, channel, row, eastward(cell => if cell < 15 { 0.5 } else { 0.1 }))
  expect row.filter(cell => skin[cell].crumple > 0) == [15]
}

test "skin stays smooth where the flow speeds up" {
  var skin = even_skin(0.5)
  carry(edit skin, channel, row, eastward(cell => if cell < 15 { 0.1 } else { 0.5 }))
  expect skin.all(patch => patch.crumple == 0)
}

test "bare lava doesn't crumple" {
  var skin = even_skin(1)
  carry(edit skin, channel, row, eastward(cell => if cell < 15 { 0.5 } else { 0.1 }))
  expect skin.all(patch => patch.crumple == 0)
}
