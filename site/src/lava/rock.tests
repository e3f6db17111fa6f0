type Cell = Int where 0 <= it < 3
type Step = erupt(Cell, u8) | pour(Cell, Cell, u8) | set(Cell, u8) | scoop(u8) | age(u8) | drop

test "a cell gives no more than it has" {
  var rock = Rock(2)
  rock.erupt(0, 10)
  rock.pour(0, 1, 25)
  expect rock.molten == [0, 10]
}

test "what has set is left behind when the rest is poured away" {
  var rock = Rock(2)
  rock.erupt(0, 10)
  rock.set(0, 4)
  rock.pour(0, 1, 10)
  expect rock.solid == [4, 0] and rock.molten == [0, 6]
}

test "a scoop thins its cells evenly, takes no more than is there, and leaves what has set" {
  var rock = Rock(3)
  for cell, units in [100, 340, 50] { rock.erupt(cell, units) }
  rock.set(1, 40)
  rock.scoop([0, 1], 40)
  expect rock.molten == [90, 270, 50] and rock.gob.units == 40
  rock.scoop([0, 1], 1000)
  expect rock.molten == [0, 0, 50] and rock.solid == [0, 40, 0] and rock.gob.units == 400
}

test "a gob sets by a 150th in each tick, rounded down, and lands as it then is" {
  (ticks, solid) = each((0, 0), (1, 6), (60, 400), (149, 993), (150, 1000), (999, 1000))
  var rock = Rock(3)
  rock.erupt(0, 1000)
  rock.scoop([0], 1000)
  for _ in 0..ticks { rock.age_gob(1) }
  expect rock.all_solid() == solid and rock.all_molten() == 1000 - solid
  rock.drop([2], [1])
  expect rock.solid == [0, 0, solid] and rock.molten == [0, 0, 1000 - solid]
  expect rock.gob == Gob {}
}

test "no steps make or lose a unit, or melt one" (steps: List<Step>) {
  var rock = Rock(3), erupted = 0
  for step in steps {
    solid = rock.all_solid()
    match step {
      :erupt(cell, units) => {
        rock.erupt(cell, units)
        erupted += units
      }
      :pour(from, to, units) => rock.pour(from, to, units)
      :set(cell, units) => rock.set(cell, units)
      :scoop(units) => if rock.gob.age == 0 { rock.scoop([0, 1], units) }
      :age(ticks) => rock.age_gob(ticks)
      :drop => rock.drop([1, 2], [2, 1])
    }

    expect rock.all_solid() >= solid
  }

  expect rock.erupted == erupted
  expect rock.molten.sum() + rock.solid.sum() + rock.gob.units == erupted
}
