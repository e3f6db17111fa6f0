const map = Grid { columns: 100, rows: 44 }

fn second_of(edit scene: Scene, vent: Vent) -> Frame {
  scene.advance(Orders { ticks: ticks_per_second, vent })
}

test "steam rises only at the shore, and stops once the vent is shut and all has set" {
  set_time_limit(3m)
  var scene = Scene(map, 3), steam = List<Vec2>()
  for _ in 0..40 { steam += second_of(edit scene, :steady).steam }
  expect steam.size > 100
  expect steam.all(point => scene.eruption.field.terrain.bed[map.cell_at(point)] < 500)

  while second_of(edit scene, :shut).readings.molten > 0 {}
  last = second_of(edit scene, :shut)
  expect last.steam.is_empty() and last.breakouts.is_empty()
  expect last.readings.solid == 70 * 30 * 4000 and last.readings.new_land_cells > 0
}
