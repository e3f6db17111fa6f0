// The color of one pixel of lava, which is the daylight on its skin plus its own glow.
import shading { Rgb, Vec2, black, floor, fract, mix, rgb, saturate, smoothstep, sqrt, vec2, vec3 }

import ./look { Look }
import ./texture { Texture }

const basalt = rgb(0.034, 0.034, 0.042)
const sheen = rgb(0.1, 0.11, 0.135)

// The last light comes from the top left of the screen, whichever way round the map is.
const to_light = vec3(-0.55, -0.55, 0.63)
const to_highlight = vec3(-0.305, -0.305, 0.902)

// The glow at even steps of heat, from 0 to 1.
const glows = [
  black,
  rgb(0.012, 0.0003, 0),
  rgb(0.16, 0.002, 0.0005),
  rgb(0.55, 0.014, 0.001),
  rgb(0.95, 0.06, 0.002),
  rgb(1.1, 0.19, 0.004),
  rgb(1.2, 0.42, 0.02),
  rgb(1.3, 0.75, 0.16),
]

pub data Shade { rock: Rgb, glow: Rgb }

pub inline fn shade(look: Look, grit: F32, clouds: Texture, plates: Texture) -> Shade {
  mottle = clouds.at(look.grain * 6)
  folds = ropes(look, mottle)
  ropiness = smoothstep(0.02, 0.4, look.crumple)
  trough = (1 - folds.height) * ropiness
  tilt = look.slope * 5.5 + look.across_ropes * (folds.slope * ropiness * 0.9)

  to_crack = plates.at(look.grain * 3.4 + vec2(mottle, -mottle) * 2.5)
  crack = smoothstep(0.4 + look.embers, 0.1, to_crack) * smoothstep(-0.8, 0.1, mottle)
    * (1 - ropiness * folds.height * 0.6)
  crease = smoothstep(0.02, 0.19, look.hollow + mottle * 0.05)

  // Skin forms first at a toe's rim, on the crests and in flecks, and the heat lingers in between.
  warmth = sqrt(max(look.warmth, 0)) * mix(0.8, 0.98, smoothstep(0.15, 0.6, look.height))
  forming = warmth * (1 - warmth) * 4
  thinness = mottle * 0.15 + grit * 0.05 + max(trough * 0.5, max(crease, crack) * 0.3) - 0.3
  heat =
    max(warmth + forming * thinness, look.embers * max(crack * 0.8, crease * (0.6 + mottle * 0.2)))

  shadow =
    mix(0.3, 1, smoothstep(0.15, 0.6, look.height)) * (1 - max(trough, max(crack, crease)) * 0.7)
  rock = daylight(tilt + vec2(grit, mottle) * 0.12) * shadow
  Shade { rock, glow: glow(heat) - rock * smoothstep(0.15, 0.45, heat) }
}

data Fold { height: F32, slope: F32 }
Fold is vector

// Two sizes of rope are blended, so that fine ropes merge into coarse ones as they're squeezed.
inline fn ropes(look: Look, mottle: F32) -> Fold {
  octave = floor(look.rope_octave)
  per_second = F32(1 << (octave + 8).to_int_clamped(0, 16)) / 256
  count = look.formed_at * per_second
  finer = smoothstep(0.2, 0.8, look.rope_octave - octave)
  fold(count + mottle * 0.22) * (1 - finer) + fold(count * 2 + mottle * 0.22) * finer
}

inline fn fold(count: F32) -> Fold {
  off_crest = fract(count) * 2 - 1
  height = 1 - off_crest * off_crest
  Fold { height, slope: -off_crest * min(height * 3, 1) }
}

inline fn daylight(tilt: Vec2) -> Rgb {
  facing = vec3(-tilt.x, -tilt.y, 1)
  normal = facing * (1 / facing.length())
  gloss = saturate(normal.dot(to_highlight) * 6 - 5)
  basalt * (0.2 + saturate(normal.dot(to_light))) + sheen * (gloss * gloss * gloss)
}

pub inline fn glow(heat: F32) -> Rgb {
  position = saturate(heat) * F32(glows.size - 1)
  below = position.to_int_clamped(0, glows.size - 2)
  glows[below].mix(glows[below + 1], position - F32(below))
}
