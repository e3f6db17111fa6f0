// A view under the crust, with one pixel for each cell, to be laid over the picture.
import shading { Rgb, Vec2, black, rgb, smoothstep }

import ./image { to_byte }
import /site/src/lava/crust { strain }
import /site/src/lava/field { Field, ticks_per_second }

const still = rgb(0.03, 0.004, 0.13)
const creeping = rgb(0.6, 0.025, 0.1)
const running = rgb(1, 0.6, 0.03)
const bursting = rgb(0.3, 1, 1)

// Returns four bytes for each cell. Whatever isn't molten is only dimmed.
pub fn xray_of(field: Field, drift: [Vec2]) -> List<u8> {
  var bytes = List<u8>()
  for cell, step in drift {
    (color, opacity) = if field.is_molten(cell) {
      (color_of(step.length() * F32(ticks_per_second), strain(field, cell)), u8(235))
    } else {
      (black, u8(120))
    }

    bytes.extend([to_byte(color.r), to_byte(color.g), to_byte(color.b), opacity])
  }

  bytes
}

fn color_of(speed: F32, strain_percent: Int) -> Rgb {
  flow = still.mix(creeping, smoothstep(0, 2.5, speed)).mix(running, smoothstep(2, 6, speed))
  flow.mix(bursting, smoothstep(66, 85, F32(strain_percent)))
}
