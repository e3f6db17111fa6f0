import shading { vec2 }

const mouse = Hand.pointer(1)

test "a click that's over between two frames prods once" {
  var stick = Stick(vec2(0, 0))
  stick.move_to(mouse, vec2(8, 3))
  stick.press(mouse)
  stick.release(mouse)
  expect stick.take_prods() == [vec2(8, 3)]
  expect stick.take_prods() == []
}

test "a fast drag prods all along its way, and goes on where it stops" {
  var stick = Stick(vec2(0, 0))
  stick.press(mouse)
  stick.move_to(mouse, vec2(8, 0))
  expect stick.take_prods().map(prod => prod.x) == [0, 2, 4, 6, 8]
  expect stick.take_prods() == [vec2(8, 0)]
}

test "a second finger can neither move the stick nor lift it" {
  var stick = Stick(vec2(0, 0))
  stick.press(:pointer(1))
  stick.move_to(:pointer(2), vec2(50, 50))
  stick.press(:pointer(2))
  stick.release(:pointer(2))
  expect stick.take_prods() == [vec2(0, 0)] and stick.pressed_by == Hand.pointer(1)
}

test "lava lights the stick, and the sea puts it out but leaves it charred" {
  var stick = Stick(vec2(0, 0))
  stick.feel(:set_rock)
  expect stick.heat == 0
  stick.feel(:crust)
  stick.pass_time(1)
  expect stick.heat > 0.5
  stick.feel(:sea)
  expect stick.heat == 0 and stick.charring > 0
}
