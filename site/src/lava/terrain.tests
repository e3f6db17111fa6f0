const map = Grid { columns: 120, rows: 40 }

test "every slope has its vent on land and the sea along its east edge" (seed: u32) {
  terrain = Terrain.generate(map, seed)
  expect terrain.bed[terrain.vent] > sea_level and not map.is_border(terrain.vent)
  for row in 1..=map.rows { expect terrain.bed[row * map.columns - 1] < sea_level }
}

test "a seed decides the slope" {
  expect Terrain.generate(map, 1) == Terrain.generate(map, 1)
  expect Terrain.generate(map, 1) != Terrain.generate(map, 2)
}

test "the cone is open only toward the sea" (seed: u32) {
  terrain = Terrain.generate(map, seed)
  rises = [-11, 11, -11 * map.columns, 11 * map.columns].map(step => {
    terrain.bed[terrain.vent + step] - terrain.bed[terrain.vent]
  })

  expect rises.map(rise => rise > 5000) == [true, false, true, true]
}
