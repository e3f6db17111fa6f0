// Draws each mote as a soft sprite.
import browser
import shading { Vec2, direction, random, vec2 }

import ./air { Air, Kind, Mote }
import ./camera { Camera }
import ./film { clip_to_map }

const sprite_radius = 48

// The colors at a sprite's middle, partway out, and at its rim.
table colors_of(kind: Kind) -> [Str; 3] {
  :steam      => ["rgb(255 240 232 / 0.3)", "rgb(232 228 232 / 0.18)", "rgb(215 220 230 / 0)"]
  :smoke      => ["rgb(160 155 155 / 0.26)", "rgb(140 138 140 / 0.15)", "rgb(130 130 135 / 0)"]
  :flame      => ["rgb(255 190 80 / 0.9)", "rgb(255 90 10 / 0.5)", "rgb(200 20 0 / 0)"]
  :spark      => ["rgb(255 250 210)", "rgb(255 150 30)", "rgb(255 60 0 / 0)"]
  :fern_flame => colors_of(:flame)
  :fern_smoke => colors_of(:smoke)
}

// There's one for each kind, in order.
pub fn make_sprites() -> List<OffscreenCanvas> { Kind.all.map(kind => make_sprite(kind)) }

fn make_sprite(kind: Kind) -> OffscreenCanvas {
  sprite = OffscreenCanvas(2 * sprite_radius, 2 * sprite_radius)
  paint_sprite(sprite, kind)

  // The browser wipes every canvas when it resets its graphics.
  sprite.on_contextrestored(_ => paint_sprite(sprite, kind))
  sprite
}

fn paint_sprite(sprite: OffscreenCanvas, kind: Kind) {
  pen = sprite.get_context("2d") else panic("this canvas has only been used in 2D")
  pen.set_transform(sprite_radius, 0, 0, sprite_radius, sprite_radius, sprite_radius)
  for (center, radius) in blobs_of(kind) {
    fade = pen.create_radial_gradient(center.x, center.y, 0, center.x, center.y, radius)
    for i, stop in [0.0, 0.45, 1.0] { fade.add_color_stop(stop, colors_of(kind)[i]) }
    pen.fill_style = fade
    pen.fill_rect(-1, -1, 2, 2)
  }
}

// Fire is one round blob, and vapor is a ragged bunch of small ones.
fn blobs_of(kind: Kind) -> List<(Vec2, F32)> {
  if is_fire(kind) { return [(vec2(0, 0), 1)] }
  List.filled_by(
    26,
    i => (direction(F32(i) * 2.4) * (0.7 * random(i).sqrt()), 0.12 + 0.18 * random(-i)),
  )
}

fn is_fire(kind: Kind) -> Bool { kind is :flame | :fern_flame | :spark }

pub fn draw_air(
  pen: CanvasRenderingContext2D,
  air: Air,
  camera: Camera,
  sprites: [OffscreenCanvas],
) {
  // Nothing that's in the air is left out of the picture.
  claim every mote in air.motes { draw_mote(mote: mote) called }

  // The stick's smoke and flames go wherever it does, and the rest stop at the map's edge.
  pen.save()
  clip_to_map(pen, camera)
  for done, mote in air.motes {
    invariant every earlier in air.motes[..done] {
      is_from_stick(earlier.kind) or draw_mote(mote: earlier) called
    }

    if not is_from_stick(mote.kind) { draw_mote(pen, mote, camera, sprites) }
  }

  pen.restore()
  for mote in air.motes {
    if is_from_stick(mote.kind) { draw_mote(pen, mote, camera, sprites) }
  }
}

fn is_from_stick(kind: Kind) -> Bool { kind is :flame | :smoke }

fn draw_mote(
  pen: CanvasRenderingContext2D,
  mote: Mote,
  camera: Camera,
  sprites: [OffscreenCanvas],
) {
  center = camera.to_stage(mote.at) + mote.loft() * camera.scale
  size = mote.size() * camera.scale
  pen.save()
  pen.global_alpha = mote.opacity()
  if is_fire(mote.kind) { pen.global_composite_operation = :lighter }
  pen.translate(center.x, center.y)
  pen.rotate(mote.angle + mote.age)
  pen.draw_image(sprites[Int(mote.kind)], -size / 2, -size / 2, size, size)
  pen.restore()
}
