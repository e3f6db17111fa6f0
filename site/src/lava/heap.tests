import shading { vec2 }

import ./eruption { loaded, run }
import ./samples { at, beach, level_ground, plain, plot, ramp, sheet, wide_plot }

test "a heap is round, and highest in the middle" {
  var eruption = loaded(plain(), 150)
  _ = eruption.drop(vec2(9, 5))
  solid = eruption.field.rock.solid
  for step in [1, -1, plot.columns, -plot.columns] {
    heights = List.filled_by(5, away => (solid[at(9, 5) + away * step] + 50) / 100)
    expect heights == [149, 124, 64, 7, 0]
  }
}

test "a gob that has set goes under the lava and leaves its crust, and a molten one lands bare" {
  (ticks, solid) = each((150, 180_000), (60, 72_000), (0, 0))
  var eruption = loaded(sheet(1000), Size(ticks))
  before = eruption.field
  _ = eruption.drop(vec2(9, 5))
  after = eruption.field
  expect after.rock.solid.sum() == solid
  expect after.rock.molten.sum() == before.rock.molten.sum() + 180_000 - solid
  expect after.skin.count(patch => not patch.is_crust()) == if ticks == 150 { 0 } else { 37 }
  if ticks == 150 { expect after.rock.molten == before.rock.molten }
}

test "anywhere on the map, even at its very corners, a gob all lands inside the walls" {
  set_time_limit(120s)
  for x in [-0.01, 0, 0.5, 9.3, 18.5, 19, F32(19.01)] {
    for y in [-0.01, 0, 0.5, 5.5, 10, F32(10.01)] {
      var eruption = loaded(plain(), 75)
      _ = eruption.drop(vec2(x, y))
      rock = eruption.field.rock
      expect rock.solid.sum() == 90_000 and rock.molten.sum() == 90_000
      for cell in 0..plot.size() {
        if rock.solid[cell] + rock.molten[cell] == 0 { continue }
        expect not plot.is_border(cell) and (plot.point_of(cell) - vec2(x, y)).length() <= 3.4
      }
    }
  }
}

test "a gob sets as it lands just if the tip is over the sea, and the land that it makes is noted" {
  // The sea begins at column 11.
  (x, solid) = each((10, 72_000), (11, 180_000))
  var eruption = loaded(beach(), 60)
  expect eruption.drop(vec2(F32(x), 5)).molten() == 180_000 - solid
  expect eruption.field.rock.solid.sum() == solid
  expect eruption.field.heaped_land == eruption.field.new_land() > 10
}

test "a molten gob spreads wider than its heap, and within a minute has all set" {
  set_time_limit(120s)
  var eruption = loaded(Field(level_ground(wide_plot, 9000, 100)), 30)
  _ = eruption.drop(vec2(30, 24))
  _ = run(edit eruption, 2, 0)
  expect eruption.field.rock.molten.count(units => units > 0) > 2 * 37
  _ = run(edit eruption, 58, 0)
  expect eruption.field.rock.solid.sum() == 180_000
}
