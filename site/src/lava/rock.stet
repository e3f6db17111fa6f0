// The ledger of all the rock that has left the vent, in whole units for each cell of the map.
// Other files can read it, but can change it only by `erupt`, `pour` and `set`.

pub type Rock {
  pub readonly molten: List<Int>,
  pub readonly solid: List<Int>,
  pub readonly erupted: Int,
}
  claim @molten.sum() + @solid.sum() == @erupted
  claim @molten.size == @solid.size
  // The sum can't be kept by letting a cell go into debt.
  claim every units in @molten { units >= 0 }
  claim every units in @solid { units >= 0 }

pub fn Rock.new(cells: Size) -> Rock {
  claim result.erupted == 0 and result.molten.size == cells

  Rock { molten: List.filled(cells, 0), solid: List.filled(cells, 0), erupted: 0 }
}

// Every unit that had set in `before` is still solid in `after`, and in the same cell.
pub spec fn stays_set(before: Rock, after: Rock) -> Bool {
  after.solid.size == before.solid.size
    and every cell in 0..before.solid.size { after.solid[cell] >= before.solid[cell] }
}

pub fn Rock.erupt(edit self, cell: Int, units: Int) {
  require 0 <= cell < @molten.size, units >= 0
  claim @erupted == old @erupted + units
  claim @molten[cell] == old @molten[cell] + units
  claim every other in 0..@molten.size { other == cell or @molten[other] == (old @molten)[other] }
  claim @solid == old @solid

  @molten[cell] += units
  @erupted += units
}

// Moves molten rock between two cells. If `from` has too little, it gives what it has.
pub fn Rock.pour(edit self, from: Int, to: Int, units: Int) {
  require 0 <= from < @molten.size, 0 <= to < @molten.size, units >= 0
  claim @solid == old @solid and @erupted == old @erupted
  claim if from != to {
    @molten[to] == old @molten[to] + min(units, old @molten[from])
  }

  claim every other in 0..@molten.size {
    other == from or other == to or @molten[other] == (old @molten)[other]
  }

  poured = min(units, @molten[from])
  @molten[from] -= poured
  @molten[to] += poured
}

// Turns molten rock solid where it lies. Nothing turns it back.
pub fn Rock.set(edit self, cell: Int, units: Int) {
  require 0 <= cell < @molten.size, units >= 0
  claim stays_set(old self, self) and @erupted == old @erupted
  claim @solid[cell] == old @solid[cell] + min(units, old @molten[cell])
  claim every other in 0..@molten.size {
    @molten[other] + @solid[other] == (old @molten)[other] + (old @solid)[other]
      and (other == cell or @solid[other] == (old @solid)[other])
  }

  frozen = min(units, @molten[cell])
  @molten[cell] -= frozen
  @solid[cell] += frozen
}
