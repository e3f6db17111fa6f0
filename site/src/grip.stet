// What each press of the stick, and Another, does to the lava. This is decided beside the lava, in
// the worker, since the page may not yet have heard whether the last press found or dropped a gob.
import shading { Vec2, vec2 }

import ./lava/eruption { Eruption, Touch }
import ./lava/gob { Gob, gob_reach }
import ./lava/heap { Heap }
import ./lava/rock { units_set }

// Each press has its own number. `scoops` is whether Scoop was on as it began.
pub data Press { number: Int = 0, scoops: Bool = false }

// A point that the stick's tip has been at, on the map, while it was pressed down. The page sends
// prods without knowing what they'll do, and each becomes a poke, a drop or nothing.
pub data Prod { at: Vec2, press: Press = Press {} }

// What the stick is asked to do. The order matters, since Another may come just after a drop.
pub type Move = prod(Prod) | another

// Where the press that made the latest prod has got to.
pub type Hold = lifted | in_margin | on_map(tip: Vec2)

// A prod that went into whatever was there, and opened a hole if that was lava.
pub data Poke {
  at: Vec2,
  touch: Touch,
  // Whether it's the first of its press, and whether it's the first of them to find lava.
  is_first: Bool,
  is_first_lava: Bool,
  scoops: Bool,
}

pub fn Poke.lifts_gob(self) -> Bool { @scoops and @is_first_lava }

// What came of a move.
pub type Deed = poke(Poke) | drop(Heap) | twin | too_little_lava | nothing

pub type Grip {
  // This is none once the stick has lifted.
  press: Press? = none,
  has_found_lava: Bool = false,
  has_dropped: Bool = false,
  // The last gob that was dropped, as it was on the stick.
  pub readonly original: Gob? = none,
  // Where the last press that lifted a gob first found lava. A twin doesn't move it.
  source: Vec2 = vec2(0, 0),
}

pub fn Grip.new() -> Grip { Grip {} }

pub fn Grip.make(edit self, edit eruption: Eruption, move: Move) -> Deed {
  claim Grip.prod.calls.size + Grip.another.calls.size == 1
  claim before Grip.prod(_, _, prod) { identical(move, Move.prod(prod)) }
  claim before Grip.another(_, _) { move is :another }
  claim Grip.prod.calls.all(call => identical(call.result, some(result)))
  claim Grip.another.calls.all(call => identical(call.result, some(result)))

  match move {
    :prod(prod) => @prod(edit eruption, prod)
    :another => @another(edit eruption)
  }
}

pub fn Grip.prod(edit self, edit eruption: Eruption, prod: Prod) -> Deed {
  spec is_new = old @press != prod.press
  spec drops = is_new and not old eruption.field.rock.gob.is_empty()
  spec is_spent = not is_new and old @has_dropped

  // A new press drops any gob, and then does nothing more. Any other prod is a poke.
  claim @press == prod.press and @has_dropped == (drops or is_spent)
  claim Eruption.drop.calls.size == if drops { 1 } else { 0 }
  claim Eruption.poke.calls.size == if drops or is_spent { 0 } else { 1 }
  claim match result {
    :drop(heap) => drops and identical(heap.at, prod.at)
    :nothing => is_spent and identical(eruption, old eruption)
    :poke(poke) => identical(poke.at, prod.at) and Eruption.poke returned poke.touch
    :twin | :too_little_lava => false
  }

  // It lifts lava just once in a press, when it first finds some, and only if Scoop was on.
  spec has_found = not is_new and old @has_found_lava
  spec finds = result is :poke(poke) and poke.touch.is_lava()
  claim @has_found_lava == (has_found or finds)
  claim Eruption.scoop.calls.size
    == if prod.press.scoops and finds and not has_found { 1 } else { 0 }

  // Only a drop changes what a twin will be like, and only a lift where it will come from.
  claim @original == if drops { some(old eruption.field.rock.gob) } else { old @original }
  claim identical(@source, if Eruption.scoop called { prod.at } else { old @source })

  claim before Eruption.poke(_, point) { identical(point, prod.at) }
  claim before Eruption.scoop(_, point) { identical(point, prod.at) }
  claim before Eruption.drop(_, point) { identical(point, prod.at) }
  claim units_set(eruption.field.rock) >= units_set(old eruption.field.rock)

  is_first = @press != prod.press
  if is_first {
    @press = prod.press
    @has_found_lava = false
    @has_dropped = not eruption.field.rock.gob.is_empty()
  }

  if @has_dropped {
    if not is_first { return :nothing }
    @original = eruption.field.rock.gob
    return :drop(eruption.drop(prod.at))
  }

  touch = eruption.poke(prod.at)
  is_first_lava = touch.is_lava() and not @has_found_lava
  poke = Poke { at: prod.at, touch, is_first, is_first_lava, scoops: prod.press.scoops }
  if is_first_lava { @has_found_lava = true }
  if poke.lifts_gob() {
    @source = prod.at
    eruption.scoop(prod.at)
  }

  :poke(poke)
}

// The page asks for this only while the stick is lifted.
pub fn Grip.another(edit self, edit eruption: Eruption) -> Deed {
  spec before = old eruption.field
  spec lava =
    before.terrain.grid.cells_near(old @source, gob_reach).sum(cell => before.rock.molten[cell])

  // An empty stick gets the very gob that was last dropped, if its source has the lava for it.
  claim if before.rock.gob.is_empty() and old @original is some(gob) {
    if lava >= gob.units {
      result is :twin and eruption.field.rock.gob == gob
    } else {
      result is :too_little_lava
    }
  } else {
    result is :nothing
  }

  claim before Eruption.twin(_, _, source) { identical(source, old @source) }
  claim result is :twin or identical(eruption, old eruption)
  claim identical(self, Grip { ..old self, press: if result is :twin { none } else { old @press } })
  claim units_set(eruption.field.rock) >= units_set(before.rock)

  original = @original else return :nothing
  if not eruption.field.rock.gob.is_empty() { return :nothing }
  if not eruption.twin(original, @source) { return :too_little_lava }

  // There may have been no tick since the last press ended, and a twin is no press's to add to.
  @press = none
  :twin
}

// A gob grows for as long as the press that lifted it lasts, and sets from then on.
pub fn Grip.tick(edit self, edit eruption: Eruption, hold: Hold) {
  // It sets in 150 ticks, and grows by up to 4,000 units in a tick. lava/gob.stet says why these
  // claims spell those out.
  spec before = old eruption.field.rock.gob
  claim if before.is_empty() { identical(eruption, old eruption) }
  claim @press == if hold is :lifted { none } else { old @press }
  claim @original == old @original and identical(@source, old @source)
  claim if hold is :lifted and not before.is_empty() {
    eruption.field.rock.gob.units == before.units
      and eruption.field.rock.gob.age == min(before.age + 1, 150)
  }

  claim if hold is not :lifted and old @press is not none {
    eruption.field.rock.gob.age == before.age
  }

  claim before.units <= eruption.field.rock.gob.units <= before.units + 4000
  claim units_set(eruption.field.rock) >= units_set(old eruption.field.rock)
  claim if hold is :on_map(tip) and old @press is not none and not before.is_empty() {
    Eruption.scoop(point: tip) called
  }

  if hold is :lifted { @press = none }
  if eruption.field.rock.gob.is_empty() { return }
  if @press is none { eruption.age_gob() } else if hold is :on_map(tip) { eruption.scoop(tip) }
}
