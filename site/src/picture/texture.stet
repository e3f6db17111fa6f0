// Squares of noise that repeat without a seam. Looking noise up is many times faster than working
// it out for each pixel.
import shading { Vec2, floor, mix }
import extra/perlin { CellularNoise, Noise }

// This is a power of two, so that a mask wraps a position.
const side = 512

pub type Texture { values: List<F32> }

fn Texture.of(value_at: fn(F64, F64) -> F64) -> Texture {
  Texture { values: List.filled_by(side * side, i => F32(value_at(F64(i % side), F64(i / side)))) }
}

// Soft blotches some 30 texels across, with values from about -1 to 1.
pub fn Texture.clouds() -> Texture {
  noise = Noise { grid_spacing: 32.0, kind: :tiled(side / 32), octaves: 4, gain: 0.6 }
  Texture.of((x, y) => noise.sample(x, y) * 2.6)
}

// Plates some 24 texels across. A value is the distance in texels to the nearest crack.
pub fn Texture.plates() -> Texture {
  noise = CellularNoise { grid_spacing: 24.0 }
  middle = F64(side / 2)
  Texture.of((x, y) => {
    plate = noise.sample((x - middle).abs(), (y - middle).abs())
    (plate.second_distance - plate.distance) / 2.0
  })
}

pub inline fn Texture.texel(self, x: Int, y: Int) -> F32 {
  @values[(y & (side - 1)) * side + (x & (side - 1))]
}

pub inline fn Texture.at(self, point: Vec2) -> F32 {
  (left, top) = (floor(point.x), floor(point.y))
  (x, y) = (left.to_int_clamped() & (side - 1), top.to_int_clamped() & (side - 1))
  above = mix(@texel(x, y), @texel(x + 1, y), point.x - left)
  below = mix(@texel(x, y + 1), @texel(x + 1, y + 1), point.x - left)
  mix(above, below, point.y - top)
}
