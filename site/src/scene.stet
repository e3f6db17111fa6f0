// An eruption and its painter. This runs as Wasm in a worker, and hands the page a frame at a time.
import shading { Vec2 }

import ./lava/eruption { Eruption, Report, Touch }
import ./lava/field { ticks_per_second }
import ./lava/grid { Grid }
import ./lava/terrain { Terrain }
import ./picture/painter { Painter }
import ./readings { Readings }

// Nobody should have to wait for something to poke.
const head_start_seconds = 30

// `rate` is the units in a tick for each column of the map, since a longer slope needs more lava.
pub table Vent | label: Str | rate: Int {
  shut         | "Shut"     | 0
  trickle      | "Trickle"  | 16
  steady       | "Steady"   | 40
  surge        | "Surge"    | 90
}

// What the page asks for.
pub data Orders { ticks: Size, vent: Vent, prods: List<Vec2> = [] }

pub data Frame { pixels: List<u8>, readings: Readings, touches: List<Touch> }

pub unique type Scene { eruption: Eruption, painter: Painter }

export fn Scene.new(grid: Grid, seed: u32) -> Scene {
  terrain = Terrain.generate(grid, seed)
  var scene = Scene { painter: Painter(terrain, seed), eruption: Eruption(terrain) }
  for tick in 1..=head_start_seconds * ticks_per_second {
    _ = scene.tick(:steady)

    // Rock gets into the picture only if it's painted before it sets.
    if tick % (10 * ticks_per_second) == 0 { scene.painter.paint_all(scene.eruption.field) }
  }

  scene
}

export fn Scene.advance(edit self, orders: Orders) -> Frame {
  touches = orders.prods.map(point => @eruption.prod(point))
  for _ in 0..orders.ticks { _ = @tick(orders.vent) }

  // If frames are far apart, more rows are repainted in each, or they'd show as stripes.
  @painter.paint(@eruption.field, orders.ticks.ceil_div(2))
  Frame { pixels: @painter.pixels, readings: Readings.of(@eruption.field), touches }
}

fn Scene.tick(edit self, vent: Vent) -> Report {
  report = @eruption.tick(vent.rate * @eruption.field.terrain.grid.columns)
  @painter.follow(@eruption.field)
  report
}
