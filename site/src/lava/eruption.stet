// A whole eruption. The rest of the page can change it only by `tick`, `poke`, `scoop`, `twin`,
// `age_gob` and `drop`, so their claims cover all that ever happens to the lava.
//
// The claims spell out a gob's numbers, for the reason that gob.stet gives. It starts at 60,000
// units, grows by 4,000 in a tick to 180,000, comes from within 3.4 cells, and sets in 150 ticks.
import shading { Vec2, vec2 }

import ./bracing
import ./cooling
import ./crust { holds_everywhere, is_weakest }
import ./current { Current }
import ./field { Field, ticks_per_second }
import ./gob { Gob, first_scoop, full_gob, gob_reach, scoop_per_tick }
import ./heap { Heap }
import ./rock { Rock, is_heaped, stays_set, units_set }
import ./skin { Patch }
import ./terrain { Terrain }
import ./hole { Hole, bare, well_up }

// A breakout needs this long to ease the pressure, before the crust is tested again.
const ticks_between_tests = 18

// The stick finds lava that's within this many cells of its tip.
pub const stick_reach: F32 = 2.5

pub type Touch = crust | bare_lava | set_rock | ground | sea

pub fn Touch.is_lava(self) -> Bool { self is :crust | :bare_lava }

pub data Quench { cell: Int, force: F32 }

// What happened in one tick.
pub data Report { breakout: Int?, quenches: List<Quench> }

pub type Eruption {
  pub readonly field: Field,
  pub readonly holes: List<Hole>,
  // How far the lava in each cell moved in the last tick.
  pub readonly drift: List<Vec2>,
  current: Current,
}
  // A rule about each cell's skin leaves none of the rock out.
  claim @field.skin.size == @field.rock.molten.size == @field.terrain.bed.size
  claim @field.bracing.size == @field.skin.size
  // Rock that has set stays where it is, and so does the ground that it lies on.
  claim every pub method {
    stays_set(old @field.rock, @field.rock) and identical(@field.terrain, old @field.terrain)
  }
  // Nor does any of it melt on the stick, or on its way on or off it.
  claim every pub method { units_set(@field.rock) >= units_set(old @field.rock) }
  claim @field.rock.gob.units <= 180_000

pub fn Eruption.new(take terrain: Terrain) -> Eruption {
  claim result.field.rock.erupted == 0 and result.holes.is_empty()
  claim identical(result.field.terrain, terrain)

  cells = terrain.bed.size
  drift = List.filled(cells, vec2(0, 0))
  Eruption { field: Field(terrain), holes: [], drift, current: Current(cells) }
}

// Lets `supply` units out of the vent, and moves everything on by one tick.
pub fn Eruption.tick(edit self, supply: Size) -> Report {
  spec unhealed = (old @holes).filter(hole => hole.is_open(old @field.ticks + 1))
  spec grid = old @field.terrain.grid
  spec vent = old @field.terrain.vent
  claim @field.ticks == old @field.ticks + 1
  claim @field.rock.erupted == old @field.rock.erupted + supply
  claim @field.rock.gob == old @field.rock.gob

  // New rock comes from the vent, and lava can't jump from one place to another.
  claim before Rock.erupt(_, cell, _) { cell == vent }
  claim before Rock.pour(_, from, to, _) { grid.touches(from, to) }

  // The crust opens only at its weakest spot, and does open there whenever it's tested.
  claim if result.breakout is some(cell) {
    @field.ticks % ticks_between_tests == 0 and is_weakest(@field, cell)
  } else {
    @field.ticks % ticks_between_tests != 0 or holds_everywhere(@field)
  }

  // A hole stays for just as long as it's open, and the only new one is that breakout's.
  claim if result.breakout is some(cell) {
    @holes == unhealed + [Hole { cell, cause: :breakout, opened_at: @field.ticks }]
  } else {
    @holes == unhealed
  }

  // Lava is bared at each of those holes and at an open vent, and nowhere else.
  claim every hole in unhealed { bare(hole: hole) called }
  claim supply == 0 or any bare(_, hole) returned _ { hole.cause == :vent }
  claim before bare(_, hole) {
    unhealed.has(hole) or (supply > 0 and hole.cause == :vent and hole.cell == vent)
  }

  claim never uses Patch.bare except [bare]

  // Nor can a crust open in any other way. Cold skin warms only beside a hole or warm skin, and
  // dry ground is covered only beside a hole or skin that had no crust.
  claim every cell in 0..@field.skin.size {
    if @field.is_molten(cell) and @field.skin[cell].is_warm() {
      any source in 0..@field.skin.size {
        grid.touches(cell, source)
          and ((old @field.skin)[source].is_warm() or is_bared(@field, unhealed, supply, source))
      }
    }
  }

  claim every cell in 0..@field.skin.size {
    if @field.is_molten(cell) and not (old @field).is_molten(cell) and cell != vent {
      any source in 0..@field.skin.size {
        grid.touches(cell, source)
          and (not (old @field.skin)[source].is_crust()
            or is_bared(@field, unhealed, supply, source))
      }
    }
  }

  @field.ticks += 1
  @field.rock.erupt(@field.terrain.vent, supply)
  ticks = @field.ticks
  @holes.retain(hole => hole.is_open(ticks))
  var holes = copy @holes
  if supply > 0 {
    holes.push(Hole { cell: @field.terrain.vent, cause: :vent, opened_at: ticks })
  }

  cells = @field.active_cells()
  @move_lava(cells, holes)
  @move_skin(cells)
  quenches = @cool(cells)

  breakout = if ticks % ticks_between_tests == 0 { crust.weakest_spot(@field) } else { none }
  if breakout is some(cell) {
    @holes.push(Hole { cell, cause: :breakout, opened_at: ticks })
  }

  Report { breakout, quenches }
}

// Whether the cell is in one of the holes, or in the mouth of a vent that's open.
spec fn is_bared(field: Field, holes: [Hole], supply: Int, cell: Int) -> Bool {
  mouth = Hole { cell: field.terrain.vent, cause: :vent, opened_at: field.ticks }
  (supply > 0 and mouth.covers(field.terrain.grid, cell))
    or any hole in holes { hole.covers(field.terrain.grid, cell) }
}

// Pokes the stick in at a point, which breaks the skin if there's molten rock in reach.
pub fn Eruption.poke(edit self, point: Vec2) -> Touch {
  // The stick can't add, take or move any rock, or open a hole in rock that has set.
  claim identical(@field, old @field)
  claim every hole in @holes { (old @holes).has(hole) or @field.is_molten(hole.cell) }

  // It gets through whenever there's lava in reach, and opens one hole there. The others stay open.
  spec grid = old @field.terrain.grid
  claim (result is :crust | :bare_lava)
    == any cell in grid.cells_near(point, stick_reach) { @field.is_molten(cell) }
  claim if result is :crust | :bare_lava {
    @holes.last() is some(opened)
      and opened == Hole { cell: opened.cell, cause: :poke, opened_at: @field.ticks }
      and grid.is_near(opened.cell, point, stick_reach)
      and (result == :crust) == crust.has_crust(@field, opened.cell)
      and @holes == (old @holes).filter(hole => hole.cell != opened.cell) + [opened]
  } else {
    @holes == old @holes
  }

  // If there are open holes in reach, it renews the nearest.
  spec in_reach = grid.cells_near(point, stick_reach).filter(cell => (old @field).is_molten(cell))
  claim every hole in old @holes {
    if in_reach.has(hole.cell) {
      @holes.last() is some(opened)
        and (old @holes).any(earlier => earlier.cell == opened.cell)
        and (grid.point_of(opened.cell) - point).length()
          <= (grid.point_of(hole.cell) - point).length()
    }
  }

  cell = lava_in_reach(@field, @holes, point) else return dry_touch(@field, point)
  @holes.retain(hole => hole.cell != cell)
  @holes.push(Hole { cell, cause: :poke, opened_at: @field.ticks })
  if @field.skin[cell].is_crust() { :crust } else { :bare_lava }
}

// The stick slips into a hole that's already open, so that holes don't pile up as it's wiggled.
fn lava_in_reach(field: Field, holes: [Hole], point: Vec2) -> Int? {
  grid = field.terrain.grid
  molten = grid.cells_near(point, stick_reach).filter(cell => field.is_molten(cell))
  open = molten.filter(cell => holes.any(hole => hole.cell == cell))
  choices = if open.is_empty() { molten } else { open }
  choices.min_by(cell => (grid.point_of(cell) - point).length())
}

fn dry_touch(field: Field, point: Vec2) -> Touch {
  cell = field.terrain.grid.cell_at(point)
  if field.is_under_water(cell) { return :sea }
  if field.rock.solid[cell] > 0 { :set_rock } else { :ground }
}

// Gathers onto the stick, if there's lava in its reach. This is for one tick, or the first touch.
pub fn Eruption.scoop(edit self, point: Vec2) {
  spec before = old @field
  spec grid = before.terrain.grid
  spec in_reach = grid.cells_near(point, gob_reach)
  spec carried = before.rock.gob.units
  spec wanted = if carried == 0 { 60_000 } else { min(4000, 180_000 - carried) }
  spec is_in_lava = any cell in grid.cells_near(point, stick_reach) { before.is_molten(cell) }
  claim @field.rock.gob.units
    == carried
      + if is_in_lava { min(wanted, in_reach.sum(cell => before.rock.molten[cell])) } else { 0 }

  // Only molten rock is lifted, from near the tip, and the figures stay as they were.
  claim identical(@field, Field { ..before, rock: @field.rock }) and @holes == old @holes
  claim @field.rock.solid == before.rock.solid and @field.rock.erupted == before.rock.erupted
  claim units_set(@field.rock) == units_set(before.rock)
  claim every cell in 0..@field.skin.size {
    @field.rock.molten[cell] == before.rock.molten[cell]
      or (@field.rock.molten[cell] < before.rock.molten[cell] and grid.is_near(cell, point, 3.4))
  }

  if lava_in_reach(@field, [], point) is none { return }
  gob = @field.rock.gob
  units = if gob.is_empty() { first_scoop } else { min(scoop_per_tick, full_gob - gob.units) }
  @field.rock.scoop(@field.terrain.grid.cells_near(point, gob_reach), units)
}

// Puts a gob just like `original` on the empty stick, out of the lava around `source`. If there's
// too little there, it takes none and returns false.
pub fn Eruption.twin(edit self, original: Gob, source: Vec2) -> Bool {
  require @field.rock.gob.is_empty(), 0 < original.units <= full_gob
  spec before = old @field
  spec grid = before.terrain.grid
  spec in_reach = grid.cells_near(source, gob_reach)
  claim result == (in_reach.sum(cell => before.rock.molten[cell]) >= original.units)
  claim if result { @field.rock.gob == original } else { identical(self, old self) }

  // It's all taken from molten rock near the source, and no hole opens there.
  claim identical(@field, Field { ..before, rock: @field.rock }) and @holes == old @holes
  claim @field.rock.solid == before.rock.solid and @field.rock.erupted == before.rock.erupted
  claim if result {
    @field.rock.molten.sum() == before.rock.molten.sum() - original.units
  }

  claim every cell in 0..@field.skin.size {
    @field.rock.molten[cell] == before.rock.molten[cell]
      or (@field.rock.molten[cell] < before.rock.molten[cell] and grid.is_near(cell, source, 3.4))
  }

  cells = @field.terrain.grid.cells_near(source, gob_reach)
  if cells.sum(cell => @field.rock.molten[cell]) < original.units { return false }
  @field.rock.scoop(cells, original.units)
  @field.rock.age_gob(original.age)
  true
}

// Lets any gob on the stick set for one tick.
pub fn Eruption.age_gob(edit self) {
  spec before = old @field.rock
  claim identical(@field, Field { ..old @field, rock: @field.rock }) and @holes == old @holes
  claim @field.rock.molten == before.molten and @field.rock.solid == before.solid
  claim @field.rock.erupted == before.erupted and @field.rock.gob.units == before.gob.units
  claim before.gob.is_empty() or @field.rock.gob.age == min(before.gob.age + 1, 150)

  @field.rock.age_gob(1)
}

// Drops the whole gob at a point, which has to be on the map.
pub fn Eruption.drop(edit self, point: Vec2) -> Heap {
  spec before = old @field
  spec grid = before.terrain.grid
  spec in_reach = grid.cells_near(point, gob_reach)
  spec is_in_sea = before.is_under_water(grid.cell_at(point))
  spec molten = if is_in_sea { 0 } else { before.rock.gob.molten() }
  claim identical(result, Heap { at: point, gob: before.rock.gob, is_in_sea })

  // Every unit lands near the tip, as it was on the stick unless the sea sets it.
  claim @field.rock.gob == Gob {} and @field.rock.erupted == before.rock.erupted
  claim is_heaped(before.rock.molten, @field.rock.molten, in_reach, molten)
  claim is_heaped(before.rock.solid, @field.rock.solid, in_reach, before.rock.gob.units - molten)

  // Lava is bared just where some lands, so a gob that has wholly set breaks no crust.
  claim @holes == old @holes and @field.ticks == before.ticks
  claim every cell in 0..@field.skin.size {
    if @field.rock.molten[cell] > before.rock.molten[cell] {
      @field.skin[cell].warmth == 1
    } else {
      identical(@field.skin[cell], before.skin[cell])
    }
  }

  // Nor does it bring any crust nearer to bursting, whether it set on the stick or in the sea.
  claim molten > 0 or every cell in 0..@field.skin.size {
    not @field.is_molten(cell) or crust.is_no_nearer_bursting(before, @field, cell)
  }

  landed = heap.land(edit @field, point)
  if landed.molten() == 0 {
    // This is the step that proves the last claim.
    proof bracing.bears_the_lift(before, @field)
  }

  landed
}

fn Eruption.move_lava(edit self, cells: [Int], holes: [Hole]) {
  // Skin changes only in the holes, and lava spreads only where it's then exposed.
  claim every cell in 0..@field.skin.size {
    identical(@field.skin[cell], (old @field.skin)[cell])
      or any hole in holes { hole.covers(@field.terrain.grid, cell) }
  }

  claim every cell in 0..@field.skin.size {
    if @field.is_molten(cell) {
      (old @field).is_molten(cell) or current.is_exposed(@field, cell)
    }
  }

  for hole in holes { bare(edit @field, hole) }
  @current.flow(edit @field, cells)

  @drift.fill(vec2(0, 0))
  for cell in cells { @drift[cell] = @current.drift(@field, cell) }

  for hole in holes { well_up(edit @drift, @field, hole) }
}

fn Eruption.move_skin(edit self, cells: [Int]) {
  // Only skin moves, and warmth gets no further than the next cell of lava.
  claim identical(@field, Field { ..old @field, skin: @field.skin })
  claim @field.skin.size == old @field.skin.size
  claim every cell in 0..@field.skin.size {
    if @field.is_molten(cell) and @field.skin[cell].is_warm() {
      any source in 0..@field.skin.size {
        @field.terrain.grid.touches(cell, source) and (old @field.skin)[source].is_warm()
      }
    }
  }

  grid = @field.terrain.grid
  molten = cells.filter(cell => @field.is_molten(cell))
  var steps = List.filled(@drift.size, vec2(0, 0))
  for cell in molten {
    invariant every other in 0..steps.size {
      if skin.is_moving(steps[other]) { other < @field.skin.size and @field.skin[other].is_warm() }
    }

    steps[cell] = @drift[cell] * (@field.skin[cell].drag() / max(@drift[cell].length(), 1))
  }

  skin.carry(edit @field.skin, grid, molten, steps)

  // A front rolls its skin out ahead of it, ready for the lava that's about to arrive.
  for cell in cells {
    if @field.is_molten(cell) { continue }
    for neighbor in grid.neighbors(cell) {
      patch = @field.skin[neighbor]
      if @field.is_molten(neighbor) and patch.warmth > @field.skin[cell].warmth {
        @field.skin[cell] = patch
      }
    }
  }
}

fn Eruption.cool(edit self, cells: [Int]) -> List<Quench> {
  // Nothing melts, and no cold crust warms.
  claim stays_set(old @field.rock, @field.rock)
  claim every cell in 0..@field.skin.size {
    (not @field.is_molten(cell) or (old @field).is_molten(cell))
      and (not @field.skin[cell].is_warm() or (old @field.skin)[cell].is_warm())
  }

  var quenches = List<Quench>()
  for cell in cells {
    force = cooling.cool(edit @field, cell, @drift[cell].length() * F32(ticks_per_second))
    if force > 0 { quenches.push(Quench { cell, force }) }
  }

  quenches
}
