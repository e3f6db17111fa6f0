// Paints water over whatever lies under it.
import shading { Rgb, Vec2, abs, rgb, saturate, smoothstep, vec2 }

import ./texture { Texture }

const shallows = rgb(0.012, 0.115, 0.135)
const deeps = rgb(0.003, 0.018, 0.055)
const glint = rgb(0.007, 0.017, 0.028)
const foam = rgb(0.42, 0.52, 0.58)

// A wave runs this far above the sea's level.
pub const wave_height: F32 = 160

// Waves break where the water is shallower than this.
pub const surf_depth: F32 = 4200

// `height` is that of the bottom, and `wave` goes from 0 between waves to 1 at a crest.
pub inline fn under_water(
  bottom: Rgb,
  height: F32,
  wave: F32,
  clouds: Texture,
  spot: Vec2,
  now: F32,
) -> Rgb {
  depth = wave_height * wave - height
  if depth <= 0 { return bottom }

  swell = clouds.at(vec2(spot.x * 1.1 + now * 4.5, spot.y * 0.35))
  chop = clouds.at(vec2(spot.x * 1.5 - now * 2.5, spot.y * 1.1 + now * 3))
  water = shallows.mix(deeps, depth / (depth + 2600)) * (1 + swell * 0.22 + wave * 0.3)
  ripple = saturate(1 - abs(swell + chop * 0.5) * 1.4) * saturate(0.8 + chop * 0.4)

  // Glowing lava can be seen through much more water than the seabed can.
  clarity = 350 + 9000 * max(bottom.r - 0.2, 0)
  color = bottom.mix(water, depth / (depth + clarity)) + glint * (ripple * ripple * ripple)

  surf = saturate(1 - depth / 900) * 0.45 + wave * saturate(1 - depth / surf_depth) * 0.6
  lace = smoothstep(0, 0.8, surf - abs(chop + swell * 0.5) * 0.9)
  color.mix(foam, lace * saturate(depth / 120))
}
