import shading { vec2 }

const map = Grid { columns: 61, rows: 61 }

fn prods_of(edit stick: Stick) -> List<Prod> {
  stick.take_moves().map(move => if move is :prod(prod) { prod } else { panic("it only prodded") })
}

fn points(edit stick: Stick) -> List<Vec2> { prods_of(edit stick).map(prod => prod.at) }

test "a click that's over between two frames prods once" {
  var stick = Stick(map, vec2(0, 0))
  stick.move_to(:mouse, vec2(8, 3))
  stick.press(:mouse)
  stick.release(:mouse)
  expect points(edit stick) == [vec2(8, 3)]
  expect points(edit stick) == []
}

test "a fast drag prods all along its way, and goes on where it stops" {
  var stick = Stick(map, vec2(0, 0))
  stick.press(:mouse)
  stick.move_to(:mouse, vec2(8, 0))
  expect points(edit stick).map(prod => prod.x) == [0, 2, 4, 6, 8]
  expect points(edit stick) == [vec2(8, 0)]
}

test "a second finger can neither move the stick nor lift it" {
  var stick = Stick(map, vec2(0, 0))
  stick.press(:finger(1))
  stick.move_to(:finger(2), vec2(50, 50))
  stick.press(:finger(2))
  stick.release(:finger(2))
  expect points(edit stick) == [vec2(0, 0)] and stick.pressed_by == Hand.finger(1)
}

test "lava lights the stick, and the sea puts it out but leaves it charred" {
  var stick = Stick(map, vec2(0, 0))
  stick.feel(:set_rock)
  expect stick.heat == 0
  stick.feel(:crust)
  stick.pass_time(1)
  expect stick.heat > 0.5
  stick.feel(:sea)
  expect stick.heat == 0 and stick.charring > 0
}

test "a press in the margin prods nothing until it's dragged onto the map, or after it has left" {
  var stick = Stick(map, vec2(5, -3))
  stick.press(:mouse)
  expect points(edit stick) == [] and not stick.has_landed and stick.lift == 1
  stick.move_to(:mouse, vec2(5, 5))
  expect points(edit stick).map(prod => prod.y) == [1, 3, 5] and stick.has_landed
  stick.move_to(:mouse, vec2(5, -3))
  expect points(edit stick).map(prod => prod.y) == [3, 1]
  expect points(edit stick) == []
}

type Pixels = Int where 100 <= it <= 4000

test "in any window, a press at the map's very corner prods there, and one a pixel out doesn't" (
  width: Pixels,
  height: Pixels,
) {
  camera = Camera(map, vec2(F32(width), F32(height)))
  side = F32(min(width, height))
  for outward in [vec2(-1, -1), vec2(-1, 1), vec2(1, -1), vec2(1, 1)] {
    corner = (vec2(F32(width), F32(height)) + outward * side) / 2
    for (step, count) in [(vec2(0, 0), 1), (vec2(outward.x, 0), 0), (vec2(0, outward.y), 0)] {
      var stick = Stick(map, camera.to_map(corner + step))
      stick.press(:mouse)
      prods = points(edit stick)
      expect prods.size == count
      expect prods.all(prod => (camera.to_stage(prod) - corner).length() < 0.01)
    }
  }
}

test "once the map has moved under the hand, one move is a jump, and the next is a drag again" {
  var stick = Stick(map, vec2(0, 0))
  stick.press(:mouse)
  stick.displace()
  stick.move_to(:mouse, vec2(30, 0))
  stick.move_to(:mouse, vec2(34, 0))
  expect points(edit stick).map(prod => prod.x) == [0, 30, 32, 34]
}

test "two clicks between two frames can be told apart, and a drag is all one press" {
  var stick = Stick(map, vec2(0, 0))
  stick.press(:mouse)
  stick.release(:mouse)
  stick.press(:mouse)
  stick.move_to(:mouse, vec2(4, 0))
  expect prods_of(edit stick).map(prod => prod.press.number) == [1, 2, 2, 2]
}

test "a press scoops if it began that way, and is held from reaching the map until it lifts" {
  var stick = Stick(map, vec2(5, -3))
  stick.press(:mouse, scoops: true)
  expect stick.hold() == :lifted
  stick.press(:keyboard, scoops: false)
  stick.move_to(:mouse, vec2(5, 5))
  expect stick.hold() == :on_map(vec2(5, 5))
  expect prods_of(edit stick).map(prod => prod.press.scoops) == [true, true, true]
  stick.move_to(:mouse, vec2(5, -3))
  expect stick.hold() == :in_margin
  stick.release(:mouse)
  expect stick.hold() == :lifted
}

test "Another waits its turn between presses, and can't be asked for under one, even in the margin" {
  var stick = Stick(map, vec2(5, 5))
  stick.press(:mouse)
  expect not stick.ask_for_another()
  stick.release(:mouse)
  expect stick.ask_for_another()
  stick.press(:keyboard)
  expect stick.take_moves() is [:prod(_), :another, :prod(_)]

  stick = Stick(map, vec2(5, -3))
  stick.press(:finger(1))
  expect not stick.ask_for_another() and stick.take_moves().is_empty()
}

test "a strand thins and parts in about a second, or as soon as it's stretched too far" {
  (distance, seconds, holds) =
    each((0, 1.0, true), (0, 1.3, false), (25, 0.1, true), (31, 0.1, false))
  var stick = Stick(map, vec2(0, 0))
  stick.pull_strand(vec2(0, 0))
  stick.move_to(:mouse, vec2(F32(distance), 0))
  stick.pass_time(F32(seconds))
  expect (stick.strand is some(strand) and strand.thickness < 0.2) == holds
  expect (stick.strand is none) != holds
}

test "a gob is drawn by its units" {
  var stick = Stick(map, vec2(0, 0))
  for (units, radius) in [(0, 0), (1, 2), (60_000, 12), (180_000, 16)] {
    stick.carry(Gob { units })
    expect stick.gob_radius(Camera(map, vec2(300, 300))).round() == F32(radius)
  }
}
