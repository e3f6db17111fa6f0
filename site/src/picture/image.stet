// A picture of the map. Its corners are the middles of the map's corner cells.
import shading { Rgb, Vec2, black, saturate, sqrt, vec2 }

import /site/src/lava/grid { Grid }

pub const pixels_per_cell = 5

pub fn width_for(grid: Grid) -> Int { (grid.columns - 1) * pixels_per_cell }

pub fn height_for(grid: Grid) -> Int { (grid.rows - 1) * pixels_per_cell }

// Colors are amounts of light, so that they can be added and multiplied.
pub data Image { width: Int, height: Int, colors: List<Rgb> }

pub fn Image.new(grid: Grid) -> Image {
  (width, height) = (width_for(grid), height_for(grid))
  Image { width, height, colors: List.filled(width * height, black) }
}

// Paints a round spot with a soft edge.
pub fn Image.dab(edit self, center: Vec2, radius: F32, color: Rgb, opacity: F32 = 1) {
  @each_near(center, radius, (spot, edit pixel) => {
    pixel = pixel.mix(color, saturate(radius + 0.5 - (spot - center).length()) * opacity)
  })
}

// Lets `paint` change each pixel of a square that holds the disc.
pub fn Image.each_near(edit self, center: Vec2, radius: F32, paint: fn(Vec2, edit Rgb)) {
  (from, to) = (center - vec2(radius, radius), center + vec2(radius + 2, radius + 2))
  for y in from.y.to_int_clamped(0, @height)..to.y.to_int_clamped(0, @height) {
    for x in from.x.to_int_clamped(0, @width)..to.x.to_int_clamped(0, @width) {
      paint(vec2(F32(x), F32(y)), edit @colors[y * @width + x])
    }
  }
}

// A square root is close to a screen's curve, and much faster.
pub inline fn to_byte(light: F32) -> u8 { u8((sqrt(light) * 255).to_int_clamped(0, 255)) }
