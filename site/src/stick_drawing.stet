// Draws the stick, held from below the stage. Lengths are in stage pixels from its tip.
import browser
import math { tau }
import shading { Vec2, sin, vec2 }

import ./camera { Camera }
import ./lava/eruption { stick_reach }
import ./stick { Stick }

const segment_length: F32 = 14

pub fn draw_stick(pen: CanvasRenderingContext2D, stick: Stick, camera: Camera, stage_size: Vec2) {
  aim = camera.to_stage(stick.tip)
  hand = vec2(aim.x * 0.6 + stage_size.x * 0.4 + 60, stage_size.y + 220)
  length = (hand - aim).length()

  draw_ring(pen, aim, stick_reach * camera.scale, stick.lift)

  pen.save()
  point_along(pen, aim, hand + vec2(90, 40))
  pen.fill_style = "rgb(0 0 0 / 0.3)"
  fill_shaft(pen, length, -1.2, 1.2)
  pen.restore()

  pen.save()
  point_along(pen, stick.tip_on_stage(camera), hand)
  draw_wood(pen, length)
  draw_burn(pen, stick)
  pen.restore()
}

// A charred tip is hard to see against the crust, so a ring shows where it will land.
fn draw_ring(pen: CanvasRenderingContext2D, center: Vec2, radius: F32, lift: F32) {
  pen.stroke_style = "rgb(255 240 225 / {0.6 * lift})"
  pen.line_width = 1.2
  pen.begin_path()
  pen.arc(center.x, center.y, radius, 0, tau)
  pen.stroke()
}

fn point_along(pen: CanvasRenderingContext2D, from: Vec2, to: Vec2) {
  pen.translate(from.x, from.y)
  pen.rotate((to.y - from.y).atan2(to.x - from.x))
}

// `side` goes from -1 at one edge of the shaft to 1 at the other.
fn offset(along: F32, side: F32) -> F32 {
  crook = sin(along * 0.013) * 8 + sin(along * 0.047) * 2.2
  radius = min(1.5 + along * 0.15, 3.6 + along * 0.011) + sin(along * 0.19) * 0.4
  crook + radius * side
}

fn fill_shaft(pen: CanvasRenderingContext2D, length: F32, from_side: F32, to_side: F32) {
  joints = List.filled_by((length / segment_length).to_int_clamped(2), i => F32(i) * segment_length)
  pen.begin_path()
  for along in joints { pen.line_to(along, offset(along, from_side)) }
  for along in reverse joints { pen.line_to(along, offset(along, to_side)) }
  pen.fill()
}

fn draw_wood(pen: CanvasRenderingContext2D, length: F32) {
  pen.line_cap = :round
  pen.stroke_style = "#6b4a2f"
  pen.line_width = 5
  pen.begin_path()
  for (along, side) in [(F32(190), F32(-1)), (F32(370), F32(1))] {
    pen.move_to(along, offset(along, 0))
    pen.line_to(along - 22, offset(along, 0) + side * 19)
  }

  pen.stroke()

  pen.fill_style = "#3d2819"
  fill_shaft(pen, length, -1, 1)
  pen.fill_style = "#7a5535"
  fill_shaft(pen, length, -0.45, 0.9)
  pen.fill_style = "#a67c52"
  fill_shaft(pen, length, 0.25, 0.7)

  pen.stroke_style = "rgb(35 20 10 / 0.55)"
  pen.line_width = 1
  pen.begin_path()
  for mark in 2..(length / 11).to_int_clamped(0) {
    (along, side) = (F32(mark) * 11, sin(F32(mark * mark)) * 0.8)
    pen.move_to(along, offset(along, side))
    pen.line_to(along + 15, offset(along + 15, side))
  }

  pen.stroke()
}

fn draw_burn(pen: CanvasRenderingContext2D, stick: Stick) {
  if stick.charring == 0 { return }
  length = 60 + 130 * stick.charring
  soot = pen.create_linear_gradient(0, 0, length, 0)
  soot.add_color_stop(0.5, "rgb(20 16 15)")
  soot.add_color_stop(1, "rgb(20 16 15 / 0)")
  pen.fill_style = soot
  fill_shaft(pen, length + 2 * segment_length, -1.05, 1.05)

  ember = pen.create_linear_gradient(0, 0, 50, 0)
  ember.add_color_stop(0, "rgb(255 225 130 / {stick.heat})")
  ember.add_color_stop(0.35, "rgb(255 80 10 / {stick.heat})")
  ember.add_color_stop(1, "rgb(160 10 0 / 0)")
  pen.fill_style = ember
  fill_shaft(pen, 70, -1.05, 1.05)
}
