// A lava field: the ground, the rock that lies on it, and the skin on top of that.
import ./rock { Rock }
import ./skin { Patch }
import ./terrain { Terrain, sea_level }

// A crust bears down on the lava under it, as if that were this much deeper. That's why lava wells
// up wherever the crust is broken.
const crust_load: F32 = 0.6

// The load stops growing at this depth, or the roof of a deep pond would never stop bursting.
const loaded_depth = 6000

pub const ticks_per_second = 30
pub const tick_seconds: F32 = 1 / F32(ticks_per_second)

pub data Field {
  terrain: Terrain,
  rock: Rock,
  skin: List<Patch>,
  // The strength that set gobs have added to each cell's crust, as bracing.stet explains.
  bracing: List<Int>,
  ticks: Int = 0,
  // The cells of sea that a gob has turned into land just by landing there.
  heaped_land: Int = 0,
}

pub fn Field.new(take terrain: Terrain) -> Field {
  cells = terrain.bed.size
  skin = List.filled(cells, Patch {})
  Field { terrain, rock: Rock(cells), skin, bracing: List.filled(cells, 0) }
}

// The seconds since the eruption began.
pub fn Field.now(self) -> F32 { F32(@ticks) * tick_seconds }

pub fn Field.is_molten(self, cell: Int) -> Bool { @rock.molten[cell] > 0 }

// Rock that has set is ground like any other, for later flows to cross.
pub fn Field.ground(self, cell: Int) -> Int { @terrain.bed[cell] + @rock.solid[cell] }

pub fn Field.surface(self, cell: Int) -> Int { @ground(cell) + @rock.molten[cell] }

pub fn Field.is_under_water(self, cell: Int) -> Bool { @surface(cell) < sea_level }

// The height that the cell's lava would rise to through a hole in its skin.
pub fn Field.head(self, cell: Int) -> Int {
  load = F32(min(@rock.molten[cell], loaded_depth)) * crust_load * (1 - @skin[cell].softness())
  @surface(cell) + load.to_int_clamped()
}

// How many cells were sea, and now have rock that has set standing clear of the water.
pub fn Field.new_land(self) -> Int {
  var cells = 0
  for cell, bed in @terrain.bed {
    if bed < sea_level and @ground(cell) >= sea_level { cells += 1 }
  }

  cells
}

// The cells that lava is in or beside, which are the only ones that can change.
pub fn Field.active_cells(self) -> List<Int> {
  grid = @terrain.grid
  var cells = List<Int>()
  for row in 1..grid.rows - 1 {
    for column in 1..grid.columns - 1 {
      cell = row * grid.columns + column
      if @is_molten(cell) or grid.neighbors(cell).any(other => @is_molten(other)) {
        cells.push(cell)
      }
    }
  }

  cells
}
