// The latest pictures from the worker, kept on canvases of their own until the stage draws them.
import browser

import ./camera { Camera }
import ./lava/grid { Grid }
import ./picture/image { pixels_per_cell }
import ./scene { Frame }

// The browser wipes every canvas when it resets its graphics, and a paused page gets no new
// picture. So the contents are kept, to be painted again.
data Picture { canvas: OffscreenCanvas, contents: ImageData }

var photo: Picture? = none
var xray: Picture? = none

pub live is_blank = @photo is none
pub live has_xray = @xray is not none

pub fn clear() {
  @photo = none
  @xray = none
}

pub fn keep(frame: Frame, grid: Grid) {
  @photo = filled(@photo, frame.pixels, image.width_for(grid))
  keep_xray(frame, grid)
}

pub fn keep_xray(frame: Frame, grid: Grid) {
  @xray = if frame.xray is some(pixels) { filled(@xray, pixels, grid.columns) } else { none }
}

fn filled(last: Picture?, pixels: [u8], width: Int) -> Picture {
  contents = ImageData(Uint8ClampedArray(pixels), width)
  picture = Picture { canvas: last?.canvas else canvas_for(contents), contents }
  picture.paint()
  picture
}

fn canvas_for(contents: ImageData) -> OffscreenCanvas {
  canvas = OffscreenCanvas(contents.width, contents.height)
  canvas.on_contextrestored(_ => {
    if @photo is some(photo) { photo.paint() }
    if @xray is some(xray) { xray.paint() }
  })

  canvas
}

fn Picture.paint(self) {
  pen = @canvas.get_context("2d") else panic("this canvas has only been used in 2D")
  pen.put_image_data(@contents, 0, 0)
}

// Keeps the pen out of the margins, until it's restored.
pub fn clip_to_map(pen: CanvasRenderingContext2D, camera: Camera) {
  pen.begin_path()
  pen.rect(camera.origin.x, camera.origin.y, camera.size.x, camera.size.y)
  pen.clip()
}

pub fn draw(pen: CanvasRenderingContext2D, camera: Camera) {
  pen.save()
  clip_to_map(pen, camera)
  pen.transform(camera.scale, 0, 0, camera.scale, camera.origin.x, camera.origin.y)
  if camera.is_upright { pen.transform(0, 1, 1, 0, 0, 0) }
  if @photo?.canvas is some(photo) {
    pen.draw_image(photo, 0, 0, photo.width / pixels_per_cell, photo.height / pixels_per_cell)
  }

  if @xray is some(xray) { pen.draw_image(xray.canvas, -0.5, -0.5) }
  pen.restore()
}
