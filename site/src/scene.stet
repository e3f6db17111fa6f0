// An eruption and its painter. This runs as Wasm in a worker, and hands the page a frame at a time.
import shading { Vec2 }

import ./lava/eruption { Eruption, Touch }
import ./lava/grid { Grid }
import ./lava/terrain { Terrain }
import ./picture/painter { Painter }
import ./readings { Readings }

// What the page asks for.
pub data Orders { ticks: Size, supply: Size, prods: List<Vec2> = [] }

pub data Frame { pixels: List<u8>, readings: Readings, touches: List<Touch> }

pub unique type Scene { eruption: Eruption, painter: Painter }

export fn Scene.new(grid: Grid, seed: u32) -> Scene {
  terrain = Terrain.generate(grid, seed)
  Scene { painter: Painter(terrain, seed), eruption: Eruption(terrain) }
}

export fn Scene.advance(edit self, orders: Orders) -> Frame {
  touches = orders.prods.map(point => @eruption.prod(point))
  for _ in 0..orders.ticks {
    _ = @eruption.tick(orders.supply)
    @painter.follow(@eruption.field)
  }

  // If frames are far apart, more rows are repainted in each, or they'd show as stripes.
  @painter.paint(@eruption.field, orders.ticks.ceil_div(2))
  Frame { pixels: @painter.pixels, readings: Readings.of(@eruption.field), touches }
}
