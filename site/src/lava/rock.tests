type Cell = Int where 0 <= it < 3
type Step = erupt(Cell, u8) | pour(Cell, Cell, u8) | set(Cell, u8)

test "a cell gives no more than it has" {
  var rock = Rock(2)
  rock.erupt(0, 10)
  rock.pour(0, 1, 25)
  expect rock.molten == [0, 10]
}

test "what has set is left behind when the rest is poured away" {
  var rock = Rock(2)
  rock.erupt(0, 10)
  rock.set(0, 4)
  rock.pour(0, 1, 10)
  expect rock.solid == [4, 0] and rock.molten == [0, 6]
}

test "no steps make or lose a unit" (steps: List<Step>) {
  var rock = Rock(3), erupted = 0
  for step in steps {
    match step {
      :erupt(cell, units) => {
        rock.erupt(cell, units)
        erupted += units
      }
      :pour(from, to, units) => rock.pour(from, to, units)
      :set(cell, units) => rock.set(cell, units)
    }
  }

  expect rock.erupted == erupted
  expect rock.molten.sum() + rock.solid.sum() == erupted
}
