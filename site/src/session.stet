// The page's state, and the loop that keeps the eruption going.
import browser
import shading { Vec2, vec2 }
import worker

import ./camera { Camera, grid_for }
import ./lava/field { ticks_per_second }
import ./picture/image
import ./scene { Frame, Orders, Scene }

const tick_milliseconds = 1000.0 / F64(ticks_per_second)

// A slow device, or a tab that was hidden, gets slower lava and doesn't try to catch up.
const most_ticks_per_frame = 6

// Nobody should have to wait for something to poke.
const head_start_ticks = 20 * ticks_per_second

pub var stage = vec2(0, 0)
pub var grid = grid_for(vec2(0, 0))
pub var picture: OffscreenCanvas? = none

pub live camera = Camera(@grid, @stage)

pub fn resize(size: Vec2) { @stage = size }

task erupt {
  run while @stage.x > 0

  (map, seed) = (grid_for(@stage), u32(Random.below(1_000_000)))
  var kept = await worker.keep(() => Scene(map, seed)) else return
  var ticks = head_start_ticks, played_until = await Window.next_frame()
  @grid = map
  loop {
    orders = Orders { ticks, supply: 7500 }
    if ticks > 0 { show(await kept.run((edit it) => it.advance(orders))) }
    due = ((await Window.next_frame() - played_until) / tick_milliseconds).round()
    played_until += due * tick_milliseconds
    ticks = due.to_int_clamped(0, most_ticks_per_frame)
  }
}

fn show(frame: Frame) {
  (width, height) = (image.width_for(@grid), image.height_for(@grid))
  canvas = @picture else OffscreenCanvas(width, height)
  pen = canvas.get_context("2d") else return
  pen.put_image_data(ImageData(Uint8ClampedArray(frame.pixels), width), 0, 0)
  @picture = canvas
}
