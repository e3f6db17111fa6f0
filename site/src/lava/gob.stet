// The lava that's on the stick. It's molten until the stick lifts, and then sets evenly.
//
// The claims about gobs, here and in other files, spell out these numbers on purpose. They take
// them from README.md's rules, so a slip in a constant fails a proof. If they used the constants'
// names, they would change along with the slip, and still pass.
import ./field { ticks_per_second }

// A gob is gathered from within this many cells of the stick's tip, and lands within as many.
pub const gob_reach: F32 = 3.4

pub const first_scoop = 60_000
pub const scoop_per_tick = 4000
pub const full_gob = 180_000

pub const setting_ticks = 5 * ticks_per_second

pub type Age = Int where 0 <= it <= setting_ticks

// `age` is the ticks that it has been setting for. An empty stick has a gob of no units.
pub data Gob { units: Size = 0, age: Age = 0 }

pub fn Gob.is_empty(self) -> Bool { @units == 0 }

pub fn Gob.solid(self) -> Int {
  // It sets evenly over 150 ticks.
  claim result == @units * @age / 150
  claim 0 <= result <= @units

  @units * @age / setting_ticks
}

pub fn Gob.molten(self) -> Int { @units - @solid() }
