// The ferns that haven't burned yet. They're only for show, and the lava doesn't notice them.
import shading { Vec2 }

import /site/src/lava/field { Field }

// `cells` are those that its fronds lie over.
pub data Fern { root: Vec2, cells: List<Int> }

pub type Ferns { pub readonly unburned: List<Fern> }

pub fn Ferns.new(take unburned: List<Fern>) -> Ferns { Ferns { unburned } }

fn Fern.is_reached(self, field: Field) -> Bool { @cells.any(cell => field.is_molten(cell)) }

// Returns the roots of those that lava has now reached, and forgets them, so each burns just once.
pub fn Ferns.light(edit self, field: Field) -> List<Vec2> {
  spec reached = (old @unburned).filter(fern => fern.is_reached(field))
  claim identical(result, reached.map(fern => fern.root))
  claim identical(@unburned, (old @unburned).filter(fern => not fern.is_reached(field)))

  roots = @unburned.filter(fern => fern.is_reached(field)).map(fern => fern.root)
  @unburned.retain(fern => not fern.is_reached(field))
  roots
}

// Lava can't reach the fronds that are under these cells any more.
pub fn Ferns.bury(edit self, cells: [Int]) {
  for edit fern in @unburned { fern.cells.retain(cell => not cells.has(cell)) }
}
