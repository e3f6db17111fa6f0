// Scoops and drops gobs, a tick at a time, on the map that a window of 1280 by 760 gets.
import random
import shading { Vec2, vec2 }

import ./grip { Deed, Grip, Hold, Press, Prod }
import ./lava/crust { has_crust, strength }
import ./lava/eruption { Eruption }
import ./lava/grid { Grid }
import ./lava/samples { digest_of }
import ./lava/terrain { Terrain, sea_level }
import ./readings { Readings }
import ./remarks
import ./scene { Vent }

const map = Grid { columns: 249, rows: 137 }
const steady = 40 * map.columns
const vent = vec2(27, 69)

type Game { eruption: Eruption, grip: Grip = Grip(), presses: Int = 0, supply: Size = steady }

// The flow has had its head start.
fn Game.new(seed: u32) -> Game {
  var game = Game { eruption: Eruption(Terrain.generate(map, seed)) }
  game.run(900)
  game
}

fn Game.run(edit self, ticks: Int, hold: Hold = :lifted) {
  for _ in 0..ticks {
    if hold is :on_map(tip) { _ = @prod(tip) }
    _ = @eruption.tick(@supply)
    @grip.tick(edit @eruption, hold)
  }
}

fn Game.prod(edit self, at: Vec2) -> Deed {
  @grip.prod(edit @eruption, Prod { at, press: Press { number: @presses, scoops: true } })
}

fn Game.press(edit self, at: Vec2) {
  @presses += 1
  _ = @prod(at)
}

// Lifts a full gob from the vent's pool, and carries it for a while.
fn Game.lift(edit self, carried_ticks: Int) {
  @press(vent)
  @run(60, :on_map(vent))
  @run(carried_ticks)
  expect @readings().gob.units == 180_000
}

fn Game.readings(self) -> Readings { Readings.of(@eruption.field) }

fn Game.figures(self) -> (Int, Int, Int) {
  readings = @readings()
  (readings.molten, readings.solid, readings.erupted)
}

test "the vent's pool gives 60,000 at once and 180,000 in a second, and no figure changes by it" {
  set_time_limit(3m)
  var game = Game(1)
  before = game.figures()
  game.press(vent)
  expect game.readings().gob_text() == "60,000 on the stick, 0% set" and game.figures() == before
  game.press(vec2(100, 10))
  expect game.readings().gob_text() is none and game.figures() == before

  game.press(vent)
  for (ticks, units) in [(15, 120_000), (15, 180_000), (30, 180_000)] {
    game.run(ticks, :on_map(vent))
    expect game.readings().gob.units == units and game.readings().gob.solid() == 0
  }

  game.run(60)
  expect game.readings().gob.solid() == 72_000
  expect game.readings().gob_text() == "180,000 on the stick, 40% set"
  game.run(89)
  expect game.readings().gob_text() == "180,000 on the stick, 99% set"
  game.run(1)
  expect game.readings().gob_text() == "180,000 on the stick, 100% set"
}

test "a gob that has set slips under the flow's crust, which doesn't then burst over it" {
  set_time_limit(3m)
  var game = Game(1)
  game.lift(150)
  (before, spot) = (game.eruption.field, vec2(70, 69))
  heap = map.cells_near(spot, 3.4)
  expect heap.all(cell => before.is_molten(cell) and before.skin[cell].is_crust())
  game.press(spot)
  expect heap.sum(cell => game.eruption.field.rock.solid[cell] - before.rock.solid[cell]) == 180_000
  expect game.eruption.field.rock.molten == before.rock.molten
  for _ in 0..90 {
    game.run(1)
    expect heap.all(cell => game.eruption.field.skin[cell].is_crust())
  }
}

test "a gob makes an island off the beach and sinks further out, and the flow's own news waits" {
  set_time_limit(3m)
  var game = Game(1)
  shore = game.eruption.field.terrain.bed[20 * map.columns..].find_where(bed => bed < sea_level)
  game.lift(60)
  before = game.readings()
  game.press(vec2(F32(shore else panic("there's a sea")) + 6, 20))
  island = game.readings()
  expect (island.molten, island.solid) == (before.molten - 108_000, before.solid + 108_000)
  expect 10 <= island.new_land_cells <= 40 and remarks.about_change(before, island) is none

  game.lift(60)
  game.press(vec2(242, 20))
  expect game.readings().new_land_cells == island.new_land_cells

  while game.readings().new_land_cells == island.new_land_cells { game.run(30) }
  expect remarks.about_change(island, game.readings()) == remarks.first_land
}

test "a flow goes around a row of five set gobs, and without them it covers that ground" {
  set_time_limit(5m)
  has_wall = each(true, false)
  var game = Game(1)
  line = List.filled_by(5, i => vec2(140, F32(61 + 4 * i)))
  foot = line.flat_map(spot => map.cells_near(spot, 4))
  for spot in line {
    game.lift(0)

    // There's no need for the flow to go on while it sets.
    for _ in 0..150 { game.eruption.age_gob() }
    game.press(if has_wall { spot } else { vec2(242, 20) })
  }

  expect not foot.any(cell => game.eruption.field.is_molten(cell))
  crest = List.filled_by(17, i => map.cell_at(vec2(140, F32(61 + i))))
  heights = crest.map(cell => game.eruption.field.surface(cell))
  while not foot.any(cell => game.eruption.field.is_molten(cell)) { game.run(1) }
  game.run(60 * 30)

  field = game.eruption.field
  for i, cell in crest { expect (field.surface(cell) == heights[i]) == has_wall }
  expect field.surface(crest[8] + 8) > field.terrain.bed[crest[8] + 8]
}

test "once it has all set there's nothing to scoop, but a gob of the last lava holds that news up" {
  set_time_limit(5m)
  var game = Game(1)
  game.supply = 0
  while game.readings().molten > 100_000 { game.run(30) }

  // One press is dragged to wherever there's lava left.
  game.presses += 1
  while game.eruption.field.rock.molten.find_where(units => units > 0) is some(cell) {
    game.run(1, :on_map(map.point_of(cell)))
  }

  for _ in 0..150 {
    before = game.readings()
    expect before.molten > 0
    game.run(1)
    expect (remarks.about_change(before, game.readings()) == remarks.all_set)
      == (game.readings().gob.age == 150)
  }

  game.press(vec2(100, 10))
  cold = game.readings()
  for spot in [vent, vec2(70, 69), vec2(100, 10), vec2(60, 10), vec2(240, 69)] {
    game.press(spot)
    game.run(10, :on_map(spot))
    expect game.readings() == cold and cold.gob.is_empty()
  }
}

fn Game.another(edit self) -> Deed { @grip.another(edit @eruption) }

test "a black gob's twin moves 180,000 from Molten to Solid, out of the pool and nowhere else" {
  set_time_limit(3m)
  var game = Game(1)
  game.lift(150)
  game.press(vec2(100, 10))
  (before, holes) = (game.eruption.field, game.eruption.holes)
  (molten, solid, erupted) = game.figures()
  expect game.another() is :twin
  expect game.readings().gob_text() == "180,000 on the stick, 100% set"
  expect game.figures() == (molten - 180_000, solid + 180_000, erupted)

  (after, pool) = (game.eruption.field, map.cells_near(vent, 3.4))
  expect pool.sum(cell => before.rock.molten[cell] - after.rock.molten[cell]) == 180_000
  for cell, units in before.rock.molten {
    expect pool.has(cell) or after.rock.molten[cell] == units
  }

  expect after.rock.solid == before.rock.solid and after.skin == before.skin
  expect game.eruption.holes == holes
}

test "a gob and four twins, a second apart, make a wall of 900,000 within twelve seconds" {
  set_time_limit(3m)
  var game = Game(each(u32(1), 2, 3))
  line = List.filled_by(5, i => vec2(140, F32(61 + 4 * i)))
  began = game.eruption.field.ticks
  game.lift(150)
  game.press(line[0])
  for spot in line[1..] {
    expect game.another() is :twin
    game.run(30)
    game.press(spot)
  }

  wall = map.cells_near(line[2], 12)
  expect wall.sum(cell => game.eruption.field.rock.solid[cell]) == 900_000
  expect game.eruption.field.ticks - began <= 12 * 30
}

test "a twin has set as far as its original had on the stick, whatever the sea did, and goes on" {
  set_time_limit(3m)
  var game = Game(1)
  game.lift(60)
  game.press(vec2(242, 20))
  game.run(300)
  (molten, solid, erupted) = game.figures()
  expect game.another() is :twin
  expect game.readings().gob_text() == "180,000 on the stick, 40% set"
  expect game.figures() == (molten - 72_000, solid + 72_000, erupted)

  game.run(30)
  expect game.readings().gob.solid() == 108_000
  game.press(vec2(100, 10))
  expect game.another() is :twin
  expect game.readings().gob_text() == "180,000 on the stick, 60% set"
}

test "with no tick between, a click's gob has one twin, and a later gob replaces it as original" {
  set_time_limit(3m)
  var game = Game(1)
  before = game.figures()
  game.press(vent)
  game.press(vec2(100, 10))
  expect game.another() is :twin and game.another() is :nothing
  expect game.readings().gob_text() == "60,000 on the stick, 0% set" and game.figures() == before

  game.press(vec2(110, 10))
  game.lift(0)
  game.press(vec2(120, 10))
  expect game.another() is :twin and game.readings().gob.units == 180_000
}

test "twins that are asked for too fast run the pool short, until the vent has filled it again" {
  set_time_limit(3m)
  var game = Game(1)
  game.lift(150)
  game.press(vec2(242, 20))
  while game.another() is :twin {
    expect game.readings().gob.units == 180_000
    game.press(vec2(242, 20))
  }

  before = game.eruption.field.rock
  expect game.another() is :too_little_lava and game.eruption.field.rock == before
  game.run(30)
  expect game.another() is :twin and game.readings().gob_text() == "180,000 on the stick, 100% set"
}

// The digests guard where a gob's units are taken from and land, and how the flow goes on from
// that.
test "hot, warm and black gobs, on ground, lava and sea, leave each unit where it was recorded" {
  set_time_limit(5m)
  var game = Game(1)
  far_ground = vec2(40, 15)
  game.lift(20)
  game.press(far_ground)
  game.run(60 * 30)
  splat = map.cells_near(far_ground, 12)
  expect splat.sum(cell => game.eruption.field.rock.solid[cell]) == 180_000
  expect digest_of(game.eruption.field.rock) == 2_902_049

  for (ticks, spot) in [(0, vec2(70, 69)), (60, vec2(242, 20)), (75, far_ground), (150, vent)] {
    game.lift(ticks)
    game.press(spot)
  }

  game.run(150)
  expect digest_of(game.eruption.field.rock) == 958_565_676
}

// Lets the flow go on with the stick empty, and returns where it broke out.
fn Game.breakouts(edit self, seconds: Int) -> List<Vec2> {
  var spots = List<Vec2>()
  for _ in 0..seconds * 30 {
    if @eruption.tick(@supply).breakout is some(cell) { spots.push(map.point_of(cell)) }
  }

  spots
}

fn any_near(breakouts: [Vec2], spot: Vec2) -> Bool {
  breakouts.any(breakout => (breakout - spot).length() <= 5)
}

test "the crust holds around a black gob, at the flow's edge or well inside it, until it's poked" {
  set_time_limit(5m)
  (carried_ticks, spot) = each((156, vec2(60, 98)), (155, vec2(88, 62)))
  var game = Game(1)
  game.lift(carried_ticks)
  game.press(spot)
  expect not any_near(game.breakouts(1), spot)

  // The lava has run off the heap's top, so this is the crust on its side.
  var poked = copy game.eruption
  expect poked.poke(spot + vec2(-2, 0)) == :crust
  hole = poked.holes.last() else panic("a poke opens one")
  _ = poked.tick(steady)
  expect poked.field.is_molten(hole.cell) and not poked.field.skin[hole.cell].is_crust()

  expect not any_near(game.breakouts(59), spot)
}

test "a black gob and its twin on one spot brace the crust twice over, and no further out" {
  set_time_limit(3m)
  var game = Game(1)
  game.lift(150)
  (before, spot) = (game.eruption.field, vec2(70, 69))
  (inside, outside) = (map.cell_at(vec2(76, 69)), map.cell_at(vec2(77, 69)))
  game.press(spot)
  expect strength(game.eruption.field, inside) == strength(before, inside) + 14_899
  expect game.another() is :twin
  game.press(spot)
  expect strength(game.eruption.field, inside) == strength(before, inside) + 29_798
  expect has_crust(before, outside)
  expect strength(game.eruption.field, outside) == strength(before, outside)
}

test "wherever a black gob lands on crust, at most one in a hundred is followed by a new breakout" {
  set_time_limit(20m)
  seed = each(u32(1), 2, 3)
  var game = Game(seed), dice = random.new(seed)
  game.lift(155)
  before = game.eruption.field
  var untouched = copy game
  usual = untouched.breakouts(10)

  crust = before.active_cells().filter(cell => has_crust(before, cell))
  drawn = List.filled_by(150, _ => map.point_of(crust[dice.below(crust.size)]))
  spots = drawn.filter(spot => not any_near(usual, spot))
  bursts = spots.count(spot => {
    var trial = copy game
    trial.press(spot)
    solid = trial.eruption.field.rock.solid
    expect map.cells_near(spot, 3.4).sum(cell => solid[cell] - before.rock.solid[cell]) == 180_000
    any_near(trial.breakouts(10), spot)
  })

  expect spots.size > 100 and 100 * bursts <= spots.size
}

test "whenever a gob from the flow has no twin, one from the pool of an open vent has" {
  set_time_limit(10m)
  (seed, choice) = each((u32(1), Vent.trickle), (2, :steady), (3, :surge))
  var game = Game(seed), dice = random.new(seed), refusals = 0
  game.supply = Size(choice.rate * map.columns)
  game.run(150)
  lava = game.eruption.field.active_cells().filter(cell => game.eruption.field.is_molten(cell))
  ground = vec2(100, 10)
  for _ in 0..6 {
    var trial = copy game
    source = map.point_of(lava[dice.below(lava.size)])
    trial.press(source)
    trial.run(60, :on_map(source))
    trial.press(ground)
    if trial.another() is :twin { continue }
    refusals += 1
    trial.lift(30)
    trial.press(ground)
    expect trial.another() is :twin and trial.readings().gob.units == 180_000
  }

  expect refusals >= 3
}
