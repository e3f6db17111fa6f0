// The ledger of all the rock that has left the vent, in whole units for each cell of the map and
// for the stick. Other files can read it, but can change it only by the methods here.
//
// The 150 in the claims is the ticks that a gob takes to set. gob.stet says why it's spelled out.
import ./gob { Gob, setting_ticks }
import ./grid { is_ascending }
import ./shares { shares_of }

pub type Rock {
  pub readonly molten: List<Int>,
  pub readonly solid: List<Int>,
  pub readonly gob: Gob = Gob {},
  pub readonly erupted: Int,
}
  claim @molten.sum() + @solid.sum() + @gob.units == @erupted
  claim @molten.size == @solid.size
  // The sum can't be kept by letting a cell go into debt.
  claim every units in @molten { units >= 0 }
  claim every units in @solid { units >= 0 }
  // Nothing melts, whether it has set on the map or on the stick.
  claim every pub method { units_set(self) >= units_set(old self) }

pub fn Rock.new(cells: Size) -> Rock {
  claim result.erupted == 0 and result.molten.size == cells and result.gob == Gob {}

  Rock { molten: List.filled(cells, 0), solid: List.filled(cells, 0), erupted: 0 }
}

pub fn Rock.all_molten(self) -> Int { @molten.sum() + @gob.molten() }

pub fn Rock.all_solid(self) -> Int { @solid.sum() + @gob.solid() }

// The units that have set, on the map and on the stick.
pub spec fn units_set(rock: Rock) -> Int { rock.solid.sum() + rock.gob.units * rock.gob.age / 150 }

// Every unit that had set in `before` is still solid in `after`, and in the same cell.
pub spec fn stays_set(before: Rock, after: Rock) -> Bool {
  after.solid.size == before.solid.size
    and every cell in 0..before.solid.size { after.solid[cell] >= before.solid[cell] }
}

pub fn Rock.erupt(edit self, cell: Int, units: Int) {
  require 0 <= cell < @molten.size, units >= 0
  claim @erupted == old @erupted + units
  claim @molten[cell] == old @molten[cell] + units
  claim every other in 0..@molten.size { other == cell or @molten[other] == (old @molten)[other] }
  claim @solid == old @solid

  @molten[cell] += units
  @erupted += units
}

// Moves molten rock between two cells. If `from` has too little, it gives what it has.
pub fn Rock.pour(edit self, from: Int, to: Int, units: Int) {
  require 0 <= from < @molten.size, 0 <= to < @molten.size, units >= 0
  claim @solid == old @solid and @erupted == old @erupted
  claim if from != to {
    @molten[to] == old @molten[to] + min(units, old @molten[from])
  }

  claim every other in 0..@molten.size {
    other == from or other == to or @molten[other] == (old @molten)[other]
  }

  poured = min(units, @molten[from])
  @molten[from] -= poured
  @molten[to] += poured
}

// Turns molten rock solid where it lies. Nothing turns it back.
pub fn Rock.set(edit self, cell: Int, units: Int) {
  require 0 <= cell < @molten.size, units >= 0
  claim stays_set(old self, self) and @erupted == old @erupted
  claim @solid[cell] == old @solid[cell] + min(units, old @molten[cell])
  claim every other in 0..@molten.size {
    @molten[other] + @solid[other] == (old @molten)[other] + (old @solid)[other]
      and (other == cell or @solid[other] == (old @solid)[other])
  }

  frozen = min(units, @molten[cell])
  @molten[cell] -= frozen
  @solid[cell] += frozen
}

// Moves molten rock from `cells` to the gob, thinning them evenly. If they have too little, they
// give what they have.
pub fn Rock.scoop(edit self, cells: [Int], units: Int) {
  require units >= 0, @gob.age == 0
  proved require is_ascending(cells)
  claim @solid == old @solid and @erupted == old @erupted and @gob.age == 0
  claim @gob.units == old @gob.units + min(units, cells.sum(cell => (old @molten)[cell]))
  claim every cell in 0..@molten.size {
    @molten[cell] == (old @molten)[cell]
      or (cells.has(cell) and @molten[cell] < (old @molten)[cell])
  }

  depths = cells.map(cell => @molten[cell])
  lifted = min(units, depths.sum())
  if lifted == 0 { return }
  for i, share in shares_of(lifted, depths) { @molten[cells[i]] -= share }
  @gob.units += lifted
}

// Lets the gob set for this many more ticks.
pub fn Rock.age_gob(edit self, ticks: Size) {
  claim identical(self, Rock { ..old self, gob: @gob }) and @gob.units == old @gob.units
  claim @gob.is_empty() or @gob.age == min(old @gob.age + ticks, 150)

  if not @gob.is_empty() { @gob.age = min(@gob.age + ticks, setting_ticks) }
}

// Shares both parts of the gob among `cells`, in proportion to `weights`.
pub fn Rock.drop(edit self, cells: [Int], weights: [Int]) {
  proved require weights.size == cells.size and every weight in weights { weight >= 0 }
  claim @gob == Gob {} and @erupted == old @erupted
  claim is_heaped(old @molten, @molten, cells, old @gob.molten())
  claim is_heaped(old @solid, @solid, cells, old @gob.solid())

  heap_up(edit @molten, cells, shares_of(@gob.molten(), weights))
  heap_up(edit @solid, cells, shares_of(@gob.solid(), weights))
  @gob = Gob {}
}

// Exactly `units` have been added, all of them in `cells`, and no cell has lost any.
pub spec fn is_heaped(before: [Int], after: [Int], cells: [Int], units: Int) -> Bool {
  after.size == before.size
    and after.sum() == before.sum() + units
    and every cell in 0..before.size {
      after[cell] == before[cell] or (after[cell] > before[cell] and units > 0 and cells.has(cell))
    }
}

fn heap_up(edit layer: List<Int>, cells: [Int], shares: [Int]) {
  proved require shares.size == cells.size and every share in shares { share >= 0 }
  claim is_heaped(old layer, layer, cells, shares.sum())

  for i, share in shares { layer[cells[i]] += share }
}
