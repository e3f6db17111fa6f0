import shading { Vec2 }

import ./ferns { Fern }
import /site/src/lava/eruption { Eruption }
import /site/src/lava/gob { Gob }
import /site/src/lava/grid { Grid }
import /site/src/lava/heap { land }
import /site/src/lava/samples { add_lava, level_ground, load_gob, plain, plot, ramp }

data Shade { red: Int, green: Int, blue: Int }

fn shade_at(painter: Painter, column: Int, row: Int) -> Shade {
  start = (row * painter.ground.width + column) * pixels_per_cell * 4
  bytes = painter.pixels[start..]
  Shade { red: bytes[0], green: bytes[1], blue: bytes[2] }
}

fn painted(field: Field) -> Painter {
  var painter = Painter(field.terrain, 1)
  for _ in 0..30 { painter.follow(field) }
  painter.paint_all(field)
  painter
}

test "the sea is painted just where the ground is below it" {
  painter = painted(Field(ramp(50_000, 5000)))
  (land, sea) = (shade_at(painter, 8, 5), shade_at(painter, 12, 5))
  expect sea.blue > 2 * sea.red
  expect land.blue < 2 * land.red
}

fn pool(warmth: F32) -> Field {
  var field = plain()
  for cell in plot.cells_near(vec2(5, 5), 4) { add_lava(edit field, cell, 4000, warmth) }
  field
}

test "bare lava glows where it lies, and its skin darkens as it cools" {
  (bare, warm, cold) = (painted(pool(1)), painted(pool(0.4)), painted(pool(0)))
  expect shade_at(bare, 5, 5).red == 255 and shade_at(bare, 5, 5).green > 200
  expect shade_at(bare, 18, 5).red < 100
  expect shade_at(warm, 5, 5).red > 2 * shade_at(warm, 5, 5).green
  expect shade_at(cold, 5, 5).green < 100
}

test "lava that has set stays in the picture, as dark rock with no glow" {
  var field = pool(1), painter = painted(field)
  for cell in 0..plot.size() { field.rock.set(cell, 4000) }
  painter.paint_all(field)
  (rock, ground) = (shade_at(painter, 5, 5), shade_at(painted(plain()), 5, 5))
  expect rock.red < rock.blue < 100
  expect ground.blue < ground.green
}

test "taking turns soon gives the same picture as painting it all" {
  turns = each(1, 2, 3)
  var patient = painted(pool(1)), thorough = painted(pool(1))
  for _ in 0..longest_wait.ceil_div(turns) { patient.paint(pool(0), turns) }
  for _ in 0..longest_wait.ceil_div(turns) { patient.paint(plain(), turns) }
  thorough.paint_all(pool(0))
  thorough.paint_all(plain())
  expect patient.pixels == thorough.pixels
}

test "bare lava glows up through the sea" {
  var field = pool(1)
  field.terrain = ramp(-8000, 0)
  (over_lava, open_sea) = (shade_at(painted(field), 5, 5), shade_at(painted(field), 18, 5))
  expect over_lava.red > 220 and open_sea.red < open_sea.blue
}

// The glow along 20 pixels of the pool's middle, across skin that gets younger to the east.
fn glow_across(crumple: F32) -> List<Int> {
  var field = pool(0.25)
  for cell in 0..plot.size() {
    field.skin[cell].formed_at = plot.point_of(cell).x * 0.3
    field.skin[cell].crumple = crumple
  }

  painter = painted(field)
  List.filled_by(20, x => Int(painter.pixels[(25 * painter.ground.width + 15 + x) * 4]))
}

test "crumpled skin has a glowing trough every eight or nine pixels, and smooth skin doesn't" {
  (ropy, smooth) = (glow_across(1), glow_across(0))
  (troughs, crests) = ([2, 10, 18], [6, 14])

  // Ropes are drawn wandering by up to two pixels.
  expect troughs.all(x => ropy[x - 2..x + 2].any(red => red > 240))
  expect crests.all(x => ropy[x - 2..x + 2].all(red => red < 240))
  expect not troughs.all(x => smooth[x - 2..x + 2].any(red => red > 240))
}

fn drop_set_gob(edit field: Field, edit painter: Painter, at: Vec2) {
  load_gob(edit field, 150)
  heap = land(edit field, at)
  painter.add_heap(field, heap)
  painter.paint(field, 1)
}

test "a heap shows whole in the very next turn, as dark rock that's lit from the top left" {
  var field = each(plain(), pool(0), Field(ramp(-1000, 0))), painter = painted(field)
  before = painter.pixels
  drop_set_gob(edit field, edit painter, vec2(5, 5))
  (lit, shaded) = (shade_at(painter, 4, 4), shade_at(painter, 6, 6))
  expect lit.red <= lit.green <= lit.blue < 2 * lit.red and lit.blue > shaded.blue + 15
  for row in 3..=7 {
    pixel = (row * painter.ground.width + 5) * pixels_per_cell * 4
    expect painter.pixels[pixel..pixel + 3] != before[pixel..pixel + 3]
  }
}

test "a heap that sinks doesn't show, and one at the map's corner does" {
  var sea = Field(ramp(-60_000, 0)), painter = painted(sea)
  drop_set_gob(edit sea, edit painter, vec2(5, 5))
  expect shade_at(painter, 5, 5).blue > 2 * shade_at(painter, 5, 5).red

  var field = plain(), on_land = painted(field)
  drop_set_gob(edit field, edit on_land, vec2(0, 0))
  expect [0, 1].all(
    step => shade_at(on_land, step, step).blue > shade_at(on_land, step, step).green
  )
}

// How many pixels within four cells are in a groove, which is darker than the rock on both sides.
fn grooves_near(painter: Painter, at: Vec2) -> Int {
  var count = 0
  center = at * F32(pixels_per_cell)
  (left, top) = (center.x.to_int_clamped() - 20, center.y.to_int_clamped() - 20)
  for y in top..top + 40 {
    for x in left..left + 40 {
      blue = (y * painter.ground.width + x) * 4 + 2
      steps = [3 * 4, 3 * 4 * painter.ground.width]
      depths = steps.map(step => {
        Int(min(painter.pixels[blue - step], painter.pixels[blue + step])) - painter.pixels[blue]
      })

      if depths.any(depth => depth > 10) { count += 1 }
    }
  }

  count
}

test "splats set wrinkled, even side by side and a moment apart, and are then forgotten" {
  set_time_limit(3m)
  (map, spots) = (Grid { columns: 40, rows: 24 }, [vec2(13, 12), vec2(26, 12)])
  terrain = level_ground(map, 50_000, 41)
  var eruption = Eruption(terrain), painter = Painter(terrain, 1)
  for tick in 0..60 * 30 {
    if tick == 300 or tick == 324 {
      _ = eruption.tick(180_000)
      expect eruption.twin(Gob { units: 180_000 }, map.point_of(terrain.vent))
      heap = eruption.drop(spots[if tick == 300 { 0 } else { 1 }])
      painter.add_heap(eruption.field, heap)
    }

    _ = eruption.tick(0)
    painter.follow(eruption.field)
    if tick % 30 == 0 { painter.paint_all(eruption.field) }
  }

  expect eruption.field.rock.all_molten() == 0 and painter.splats.is_empty()

  // A smooth splat has about 35, from its cracks.
  expect spots.all(spot => grooves_near(painter, spot) > 200)
}

fn fern_at(root: Vec2) -> Fern { Fern { root, cells: plot.cells_near(root, 2) } }

test "a fern burns when lava first reaches its fronds, and never again" {
  var field = plain(), painter = painted(field)
  painter.ferns = Ferns([fern_at(vec2(5, 5)), fern_at(vec2(12, 5))])
  steps: List<(Int, List<Vec2>)> = [(8, []), (7, [vec2(5, 5)]), (5, []), (12, [vec2(12, 5)])]
  for (column, lit) in steps {
    add_lava(edit field, plot.cell_at(vec2(F32(column), 5)), 2000)
    expect painter.light_ferns(field) == lit
  }
}

test "a gob that has set lights no fern, and one that it buries doesn't burn later" {
  var field = plain(), painter = painted(field)
  painter.ferns = Ferns([fern_at(vec2(5, 5)), fern_at(vec2(8, 5))])
  drop_set_gob(edit field, edit painter, vec2(5, 5))
  expect painter.light_ferns(field) == []
  for cell in 0..plot.size() { add_lava(edit field, cell, 2000) }
  expect painter.light_ferns(field) == [vec2(8, 5)]
}
