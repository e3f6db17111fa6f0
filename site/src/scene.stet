// An eruption and its painter. This runs as Wasm in a worker, and hands the page a frame at a time.
import shading { Vec2, random }

import ./grip { Deed, Grip, Hold, Move }
import ./lava/eruption { Eruption, Quench, Report }
import ./lava/field { Field, ticks_per_second }
import ./lava/grid { Grid }
import ./lava/rock { stays_set, units_set }
import ./lava/terrain { Terrain, sea_level }
import ./picture/painter { Painter }
import ./picture/xray { xray_of }
import ./readings { Readings }

// Nobody should have to wait for something to poke.
const head_start_seconds = 30

// Steam from any deeper than this condenses before it gets to the surface.
const steaming_depth = 2500

// `rate` is the units in a tick for each column of the map, since a longer slope needs more lava.
pub table Vent | label: Str | rate: Int {
  shut         | "Shut"     | 0
  trickle      | "Trickle"  | 16
  steady       | "Steady"   | 40
  surge        | "Surge"    | 90
}

// What the page asks for.
pub data Orders {
  ticks: Size,
  vent: Vent,
  moves: List<Move> = [],
  hold: Hold = :lifted,
  wants_xray: Bool = false,
}

// How things stand, and what has happened since the last frame.
pub data Frame {
  pixels: List<u8>,
  xray: List<u8>?,
  readings: Readings,
  // Whether a gob has been dropped on this slope, and the stick is empty.
  offers_another: Bool,
  vent_at: Vec2,
  // There's one for each move.
  deeds: List<Deed>,
  breakouts: List<Vec2>,
  steam: List<Vec2>,
  lit_ferns: List<Vec2>,
}

pub unique type Scene { eruption: Eruption, painter: Painter, grip: Grip = Grip() }
  claim every pub method {
    stays_set(old @eruption.field.rock, @eruption.field.rock)
      and identical(@eruption.field.terrain, old @eruption.field.terrain)
  }
  claim every pub method {
    units_set(@eruption.field.rock) >= units_set(old @eruption.field.rock)
  }

export fn Scene.new(grid: Grid, seed: u32) -> Scene {
  claim result.eruption.field.terrain.grid == grid
  claim result.eruption.field.rock.erupted
    == result.eruption.field.ticks * Vent.steady.rate * grid.columns

  terrain = Terrain.generate(grid, seed)
  var scene = Scene { painter: Painter(terrain, seed), eruption: Eruption(terrain) }
  for tick in 1..=head_start_seconds * ticks_per_second {
    _ = scene.tick(:steady)

    // Rock gets into the picture only if it's painted before it sets. The ferns that it covers
    // have burned out by the time that anyone sees them.
    if tick % (10 * ticks_per_second) == 0 {
      scene.painter.paint_all(scene.eruption.field)
      _ = scene.painter.light_ferns(scene.eruption.field)
    }
  }

  scene
}

export fn Scene.advance(edit self, orders: Orders) -> Frame {
  spec map = old @eruption.field.terrain.grid

  // The eruption goes on for just the ticks that were asked for, at the vent's rate.
  claim @eruption.field.ticks == old @eruption.field.ticks + orders.ticks
  claim @eruption.field.rock.erupted
    == old @eruption.field.rock.erupted + orders.ticks * orders.vent.rate * map.columns

  // Every move is carried out, in order and before any tick, and the page is told what each did.
  claim Grip.make.calls.size == orders.moves.size
  claim before Grip.make(_, _, move) {
    done = Grip.make.calls.size
    done < orders.moves.size and identical(move, orders.moves[done]) and not Eruption.tick called
  }

  claim identical(result.deeds.map(deed => some(deed)), Grip.make.calls.map(call => call.result))

  // A gob grows or sets once in each tick, and the stick does nothing else to the lava.
  claim Grip.tick.calls.size == orders.ticks
  claim before Grip.tick(_, _, hold) { identical(hold, orders.hold) }
  claim never uses Grip.prod except [Grip.make]
  claim never uses Grip.another except [Grip.make]
  claim never uses Eruption.twin except [Grip.another]
  claim never uses Eruption.poke except [Grip.prod]
  claim never uses Eruption.drop except [Grip.prod]
  claim never uses Eruption.scoop except [Grip.prod, Grip.tick]
  claim never uses Eruption.age_gob except [Grip.tick]

  // There's no twin unless one is asked for.
  claim if orders.moves.all(move => move is :prod(_)) { Eruption.twin never called }

  // There's no gob until a press begins with Scoop on, or Another is asked for after a drop.
  spec stays_empty = old @eruption.field.rock.gob.is_empty()
    and not asks_for_gob(orders.moves, old @grip.original is not none)
  claim if stays_empty {
    @eruption.field.rock.gob.is_empty()
      and Eruption.scoop never called
      and Eruption.drop never called
  }

  // The page is told of every breakout, where it happened, and of no others.
  claim identical(
    result.breakouts,
    Eruption.tick.calls.filter_map(call => call.result?.breakout).map(cell => map.point_of(cell)),
  )

  // The painter keeps up with every tick, and the readings are those of the rock as it now lies.
  claim Painter.follow.calls.size == orders.ticks
  claim result.readings == Readings.of(@eruption.field)
  claim result.offers_another == (@grip.original is not none and result.readings.gob.is_empty())
  claim identical(result.vent_at, map.point_of(@eruption.field.terrain.vent))

  grid = @eruption.field.terrain.grid
  var deeds = List<Deed>()
  for move in orders.moves {
    invariant units_set(@eruption.field.rock) >= units_set(old @eruption.field.rock)
    invariant if stays_empty {
      @eruption.field.rock.gob.is_empty() and @grip.original == old @grip.original
    }

    deeds.push(@grip.make(edit @eruption, move))
  }

  for deed in deeds {
    if deed is :drop(heap) { @painter.add_heap(@eruption.field, heap) }
  }

  var breakouts = List<Vec2>(), steam = List<Vec2>()
  for _ in 0..orders.ticks {
    invariant units_set(@eruption.field.rock) >= units_set(old @eruption.field.rock)
    invariant if stays_empty { @eruption.field.rock.gob.is_empty() }

    report = @tick(orders.vent)
    @grip.tick(edit @eruption, orders.hold)
    if report.breakout is some(cell) { breakouts.push(grid.point_of(cell)) }
    for quench in report.quenches {
      if raises_steam(@eruption.field, quench) { steam.push(grid.point_of(quench.cell)) }
    }
  }

  lit_ferns = @painter.light_ferns(@eruption.field)

  // If frames are far apart, more rows are repainted in each, or they'd show as stripes.
  @painter.paint(@eruption.field, orders.ticks.ceil_div(2))
  Frame {
    pixels: @painter.pixels,
    xray: if orders.wants_xray { xray_of(@eruption.field, @eruption.drift) } else { none },
    readings: Readings.of(@eruption.field),
    offers_another: @grip.original is not none and @eruption.field.rock.gob.is_empty(),
    vent_at: grid.point_of(@eruption.field.terrain.vent),
    deeds,
    breakouts,
    steam,
    lit_ferns,
  }
}

spec fn asks_for_gob(moves: [Move], has_dropped: Bool) -> Bool {
  any move in moves {
    if move is :prod(prod) { prod.press.scoops } else { has_dropped }
  }
}

fn Scene.tick(edit self, vent: Vent) -> Report {
  report = @eruption.tick(vent.rate * @eruption.field.terrain.grid.columns)
  @painter.follow(@eruption.field)
  report
}

// A puff is likeliest where a wave's crest meets bare lava.
fn raises_steam(field: Field, quench: Quench) -> Bool {
  chance = quench.force * (0.002 + 0.06 * field.skin[quench.cell].warmth)
  field.surface(quench.cell) > sea_level - steaming_depth
    and random(field.ticks * field.skin.size + quench.cell) < chance
}
