import shading { vec2 }

import ./grip { Press, Prod }
import ./lava/cooling { touches_sea }
import ./lava/eruption { Touch }
import ./lava/samples { add_lava, plot, ramp }

const map = Grid { columns: 100, rows: 44 }

fn second_of(edit scene: Scene, vent: Vent) -> Frame {
  scene.advance(Orders { ticks: ticks_per_second, vent })
}

test "steam rises only at the shore, and stops once the vent is shut and all has set" {
  set_time_limit(3m)
  var scene = Scene(map, 3), steam = List<Vec2>()
  for _ in 0..40 { steam += second_of(edit scene, :steady).steam }
  expect steam.size > 100
  expect steam.all(point => scene.eruption.field.terrain.bed[map.cell_at(point)] < 500)

  while second_of(edit scene, :shut).readings.molten > 0 {}
  last = second_of(edit scene, :shut)
  expect last.steam.is_empty() and last.breakouts.is_empty()
  expect last.readings.solid == 70 * 30 * 4000 and last.readings.new_land_cells > 0
}

fn is_crust_at(scene: Scene, point: Vec2) -> Bool {
  scene.eruption.field.skin[map.cell_at(point)].is_crust()
}

test "the page is told of a breakout just where the crust then opens" {
  set_time_limit(3m)
  var scene = Scene(map, 3), count = 0
  for _ in 0..150 {
    point = scene.advance(Orders { ticks: 1, vent: :steady }).breakouts.first() else continue
    expect is_crust_at(scene, point)
    _ = scene.advance(Orders { ticks: 1, vent: :steady })
    expect not is_crust_at(scene, point)
    count += 1
  }

  expect count >= 3
}

test "a puff of steam rises from lava that the sea is touching" {
  set_time_limit(3m)
  var scene = Scene(map, 3), puffs = 0
  while puffs < 40 {
    before = scene.eruption.field
    for point in scene.advance(Orders { ticks: 1, vent: :surge }).steam {
      (cell, after) = (map.cell_at(point), scene.eruption.field)
      expect after.surface(cell) > after.terrain.bed[cell]
      expect touches_sea(before, cell) or touches_sea(after, cell)
      puffs += 1
    }
  }
}

test "steam from the shallows reaches the surface, and steam from the deep doesn't" {
  (depth, is_seen) = each((2000, true), (3000, false))
  var field = Field(ramp(-depth - 100, 0))
  for cell in 0..plot.size() { add_lava(edit field, cell, 100) }
  quenches = List.filled_by(plot.size(), cell => Quench { cell, force: 1 })
  expect quenches.any(quench => raises_steam(field, quench)) == is_seen
}

test "a drag that comes in one frame cuts a gash all along its way" {
  set_time_limit(3m)
  var scene = Scene(map, 3)
  for _ in 0..5 { _ = second_of(edit scene, :shut) }
  way = List.filled_by(9, step => vec2(F32(22 + 2 * step), 22))
  expect way.all(point => is_crust_at(scene, point))

  moves = (way + [vec2(20, 2)]).map(at => Move.prod(Prod { at }))
  frame = scene.advance(Orders { ticks: 6, vent: :shut, moves })
  expect way.all(point => not is_crust_at(scene, point))
  pokes = frame.deeds.filter_map(deed => if deed is :poke(poke) { poke } else { none })
  expect pokes.map(poke => poke.touch) == List.filled(9, Touch.crust) + [:ground]
}

fn click(number: Int, at: Vec2) -> Move {
  :prod(Prod { at, press: Press { number, scoops: true } })
}

test "Another takes its turn among a frame's presses, and is offered from a drop until a gob" {
  set_time_limit(3m)
  var scene = Scene(map, 3)
  (pool, ground) = (map.point_of(scene.eruption.field.terrain.vent), vec2(20, 2))
  first = scene.advance(Orders { ticks: 0, vent: :steady, moves: [:another] })
  expect first.deeds is [:nothing] and not first.offers_another

  moves: List<Move> = [click(1, pool), :another, click(2, ground), :another, :another]
  second = scene.advance(Orders { ticks: 0, vent: :steady, moves })
  expect second.deeds is [:poke(_), :nothing, :drop(_), :twin, :nothing]
  expect second.readings.gob.units == 60_000 and not second.offers_another
  expect scene.advance(Orders { ticks: 1, vent: :steady, moves: [click(3, ground)] }).offers_another
}

test "ferns catch fire one by one at the flow's edge, and none from before the page opened" {
  set_time_limit(3m)
  grid = Grid { columns: 151, rows: 80 }
  var scene = Scene(grid, 3), lit = List<Vec2>()
  expect scene.advance(Orders { ticks: 0, vent: :steady }).lit_ferns == []
  for _ in 0..30 {
    for root in second_of(edit scene, :steady).lit_ferns {
      field = scene.eruption.field
      around = grid.cells_near(root, 4)
      expect around.any(cell => field.is_molten(cell))
        and not around.all(cell => field.is_molten(cell))
      expect not lit.has(root)
      lit.push(root)
    }
  }

  expect lit.size >= 3
}
