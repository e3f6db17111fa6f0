// Draws the gob that hangs from the stick's tip, and its strand. Lengths are in stage pixels.
import browser
import math { tau }
import shading { Rgb, Vec2, direction, mix, random, rgb, sin, smoothstep, vec2 }

import ./camera { Camera }
import ./lava/gob { Gob, setting_ticks }
import ./picture/image { to_byte }
import ./picture/pahoehoe { glow }
import ./stick { Stick, Strand }

const lit_rock = rgb(0.035, 0.037, 0.046)
const shaded_rock = rgb(0.002, 0.002, 0.003)

const outline_points = 28
const blotches = 11

pub fn draw_gob(pen: CanvasRenderingContext2D, stick: Stick, camera: Camera) {
  if stick.gob.is_empty() { return }
  radius = stick.gob_radius(camera)
  center = stick.tip_on_stage(camera) + vec2(0, 0.8 * radius * stick.lift)
  heat = 1 - F32(stick.gob.age) / F32(setting_ticks)

  pen.fill_style = "rgb(0 0 0 / {0.3 * stick.lift})"
  fill_lump(pen, camera.to_stage(stick.tip), radius * 0.8, 1)

  pen.save()
  pen.shadow_color = "rgb(255 90 10 / {heat})"
  pen.shadow_blur = F64(radius * 1.5)
  if stick.strand is some(strand) {
    pen.fill_style = css_color(glow(0.82 * heat))
    fill_strand(pen, camera.to_stage(strand.root), center, radius * 0.5 * strand.thickness)
  }

  // The light is on the top left of a gob that has set, and comes from inside one that hasn't.
  bright = center - vec2(0.3, 0.35) * radius
  skin = pen.create_radial_gradient(bright.x, bright.y, 0, center.x, center.y, radius * 1.1)
  for (stop, rock, warmth) in [
    (0.0, lit_rock, heat),
    (0.55, lit_rock * 0.25, heat * 0.96),
    (1.0, shaded_rock, heat * 0.6),
  ] {
    skin.add_color_stop(stop, css_color(glow(warmth) + rock * smoothstep(0.45, 0.1, warmth)))
  }

  pen.fill_style = skin
  fill_lump(pen, center, radius, mix(1, 1.15, stick.lift))

  // Skin forms in blotches, which darken as it cools.
  pen.clip()
  pen.shadow_blur = 0
  pen.global_alpha = mix(0.6, 0, heat)
  pen.fill_style = css_color(glow(heat * 0.55) + shaded_rock)
  for blotch in 1..=blotches {
    away = direction(F32(blotch) * 2.4) * (radius * mix(0.3, 1, random(-blotch)))
    fill_lump(pen, center + away, radius * mix(0.15, 0.5, random(blotch)), 0.4 + random(blotch * 9))
  }

  pen.restore()
}

fn css_color(light: Rgb) -> Text {
  "rgb({to_byte(light.r)} {to_byte(light.g)} {to_byte(light.b)})"
}

// `sag` is its height as a share of its width.
fn fill_lump(pen: CanvasRenderingContext2D, center: Vec2, radius: F32, sag: F32) {
  pen.begin_path()
  for step in 0..outline_points {
    angle = F32(step) * F32(tau) / F32(outline_points)
    way = direction(angle) * (radius * (1 + 0.06 * sin(angle * 3 + 0.4) + 0.03 * sin(angle * 7)))
    pen.line_to(center.x + way.x, center.y + way.y * sag)
  }

  pen.fill()
}

// It's `flare` to each side at its ends, and pinched in the middle.
fn fill_strand(pen: CanvasRenderingContext2D, root: Vec2, gob: Vec2, flare: F32) {
  side = (gob - root).normalize_or_zero().perpendicular() * flare
  waist = root.mix(gob, 0.5) + vec2(0, (gob.x - root.x).abs() * 0.2)
  pen.begin_path()
  for (from, to, way) in [(root, gob, side), (gob, root, -side)] {
    (start, pinch, end) = (from + way, waist - way * 0.5, to + way)
    pen.line_to(start.x, start.y)
    pen.quadratic_curve_to(pinch.x, pinch.y, end.x, end.y)
  }

  pen.fill()
}
