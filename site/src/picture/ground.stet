// Paints the slope as it was before the eruption: moss, stones and ferns above a beach, at dusk.
import random { Rng }
import shading { Rgb, Vec2, black, direction, mix, rgb, smoothstep, vec2 }

import ./ferns { Fern, Ferns }
import ./image { Image, pixels_per_cell }
import ./texture { Texture }
import /site/src/lava/terrain { Terrain, cone_radius }

const soil = rgb(0.052, 0.043, 0.038)
const dark_moss = rgb(0.014, 0.036, 0.025)
const pale_moss = rgb(0.042, 0.07, 0.032)
const sand = rgb(0.15, 0.13, 0.11)
const cinders = rgb(0.05, 0.028, 0.024)
const stone = rgb(0.06, 0.062, 0.072)
const dark_frond = rgb(0.022, 0.085, 0.05)
const pale_frond = rgb(0.075, 0.16, 0.055)

const top_of_beach: F32 = 650

// This is a share of its fern's size.
const shortest_frond: F32 = 0.7

pub fn paint_ground(terrain: Terrain, clouds: Texture, seed: u32) -> (Image, Ferns) {
  var image = Image(terrain.grid), ferns = List<Fern>(), rng = random.new(seed)
  shift = vec2(between(edit rng, 0, 4000), between(edit rng, 0, 4000))
  for y in 0..image.height {
    for x in 0..image.width {
      spot = vec2(F32(x), F32(y)) + shift
      height = bed_under(terrain, x, y)
      rise = bed_under(terrain, min(x + 4, image.width - 1), min(y + 4, image.height - 1)) - height
      color = earth(clouds, spot, height, from_vent(terrain, x, y))
      image.colors[y * image.width + x] = color * (1 + 0.85 * rise / (rise.abs() + 1100))
    }
  }

  for _ in 0..terrain.grid.size() / 45 {
    (x, y) = (rng.below(image.width), rng.below(image.height))
    spot = vec2(F32(x), F32(y))
    is_barren = from_vent(terrain, x, y) < 1.3 or bed_under(terrain, x, y) < top_of_beach * 1.6
    if is_barren or lushness(clouds, spot + shift) < 0.1 {
      paint_stone(edit image, spot, 1 + 4 * between(edit rng, 0, 1).powi(5))
    } else if rng.chance(0.6) {
      size = between(edit rng, 9, 27)
      paint_fern(edit image, spot, size, edit rng)
      (root, reach) = (spot / F32(pixels_per_cell), size * shortest_frond / F32(pixels_per_cell))
      ferns.push(Fern { root, cells: terrain.grid.cells_near(root, reach) })
    }
  }

  (image, Ferns(ferns))
}

fn between(edit rng: Rng, low: F32, high: F32) -> F32 { mix(low, high, F32(rng.float())) }

fn bed_under(terrain: Terrain, x: Int, y: Int) -> F32 {
  cell = y / pixels_per_cell * terrain.grid.columns + x / pixels_per_cell
  next_row = cell + terrain.grid.columns
  part = vec2(F32(x % pixels_per_cell), F32(y % pixels_per_cell)) * (1 / F32(pixels_per_cell))
  above = mix(F32(terrain.bed[cell]), F32(terrain.bed[cell + 1]), part.x)
  below = mix(F32(terrain.bed[next_row]), F32(terrain.bed[next_row + 1]), part.x)
  mix(above, below, part.y)
}

// This is 1 at the foot of the cone.
fn from_vent(terrain: Terrain, x: Int, y: Int) -> F32 {
  point = vec2(F32(x), F32(y)) / F32(pixels_per_cell)
  (point - terrain.grid.point_of(terrain.vent)).length() / cone_radius
}

fn lushness(clouds: Texture, spot: Vec2) -> F32 { clouds.at(spot * 0.13) }

fn earth(clouds: Texture, spot: Vec2, height: F32, remoteness: F32) -> Rgb {
  (tufts, grit) = (clouds.at(spot * 1.7), clouds.at(spot * 9.3))
  moss = dark_moss.mix(pale_moss, smoothstep(-0.9, 0.9, clouds.at(spot * 0.37) + tufts * 0.5))
  meadow = soil.mix(moss, smoothstep(-0.65, -0.2, lushness(clouds, spot) + tufts * 0.3))
  inland =
    (cinders * (1 + tufts * 0.4)).mix(meadow, smoothstep(0.8, 1.25, remoteness + tufts * 0.12))
  damp_sand = sand * mix(0.4, 1, smoothstep(0, top_of_beach * 0.5, height))
  color = damp_sand.mix(inland, smoothstep(0.7, 1.2, height / top_of_beach + tufts * 0.3))
  facing_light = clouds.at((spot + vec2(3, 3)) * 0.3) - clouds.at(spot * 0.3)
  color * (1 + grit * 0.3 + facing_light * 1.2)
}

fn paint_stone(edit image: Image, center: Vec2, radius: F32) {
  image.dab(center + vec2(0.5, 0.6) * radius, radius, black, opacity: 0.55)
  image.dab(center, radius, stone * 0.6)
  image.dab(center - vec2(0.2, 0.25) * radius, radius * 0.65, stone * 1.5, opacity: 0.7)
}

fn paint_fern(edit image: Image, root: Vec2, size: F32, edit rng: Rng) {
  for frond in 0..rng.between(6, 9) {
    // Fronds come at the golden angle, as they do on a real plant.
    angle = F32(frond) * 2.4 + size
    (length, curl) = (size * between(edit rng, shortest_frond, 1), between(edit rng, -0.5, 0.5))
    color = dark_frond.mix(pale_frond, between(edit rng, 0, 1))
    paint_frond(edit image, root + vec2(2, 3), angle, length, curl, dark_moss * 0.3)
    paint_frond(edit image, root, angle, length, curl, color)
  }
}

fn paint_frond(edit image: Image, root: Vec2, angle: F32, length: F32, curl: F32, color: Rgb) {
  leaflets = (length / 2.2).to_int_clamped(1)
  for leaflet in 1..=leaflets {
    along = F32(leaflet) / F32(leaflets)
    heading = direction(angle + curl * along)
    breadth = length * 0.7 * along * (1.02 - along)
    for step in -3..=3 {
      across = breadth * F32(step) / 3
      spot =
        root + heading * (length * along + across.abs() * 0.4) + heading.perpendicular() * across
      image.dab(spot, 0.55, color * (0.4 + along * 0.8))
    }
  }
}
