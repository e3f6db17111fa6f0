// What each press of the stick does to the lava. This is decided beside the lava, in the worker,
// since the page may not yet have heard what the last press found.
import shading { Vec2 }

import ./lava/eruption { Eruption, Touch }

// Each press has its own number.
pub data Press { number: Int = 0 }

// A point that the stick's tip has been at, on the map, while it was pressed down.
pub data Prod { at: Vec2, press: Press = Press {} }

pub data Poke {
  at: Vec2,
  touch: Touch,
  // Whether it's the first of its press, and whether it's the first of them to find lava.
  is_first: Bool,
  is_first_lava: Bool,
}

pub type Grip { press: Press? = none, has_found_lava: Bool = false }

pub fn Grip.new() -> Grip { Grip {} }

pub fn Grip.prod(edit self, edit eruption: Eruption, prod: Prod) -> Poke {
  is_first = @press != prod.press
  if is_first { self = Grip { press: prod.press } }

  touch = eruption.prod(prod.at)
  is_first_lava = touch.is_lava() and not @has_found_lava
  if is_first_lava { @has_found_lava = true }
  Poke { at: prod.at, touch, is_first, is_first_lava }
}
