// What's in the air: steam, smoke, flames and sparks. None of it is rock, and it's only for show.
import math { tau }
import shading { Vec2, direction, exp, mix, random, vec2 }

// This keeps a long shore from slowing the page.
const most_motes = 420

// Sizes are in cells, and speeds in cells a second. A mote is thrown out at up to `speed`, and
// `rise` carries it up the screen.
pub table Kind | seconds: F32 | first_size: F32 | last_size: F32 | speed: F32 | rise: F32 {
  steam        | 3.6          | 4               | 30             | 17         | 6
  smoke        | 1.8          | 1.5             | 11             | 2          | 13
  flame        | 0.45         | 6               | 1.5            | 4          | 24
  spark        | 0.9          | 1.7             | 0.6            | 30         | 4
  fern_flame   | 0.6          | 6.5             | 2              | 10         | 21
  fern_smoke   | 1.2          | 3               | 13             | 4          | 16
}

// `age` goes from 0 to 1, which takes longer the less `haste` there is.
pub data Mote { kind: Kind, at: Vec2, velocity: Vec2, angle: F32, haste: F32, age: F32 = 0 }

pub fn Mote.size(self) -> F32 { mix(@kind.first_size, @kind.last_size, @age.sqrt()) }

pub fn Mote.opacity(self) -> F32 { min(0.3 + @age * 10, 1) * (1 - @age) }

// How far it's drawn from where it is on the map, as it rises and the breeze takes it.
pub fn Mote.loft(self) -> Vec2 { vec2(0.3, -1) * (@kind.rise * @kind.seconds * @age) }

// A fern flares up at once, and dies down over this long.
const fire_seconds: F32 = 2

data Fire { at: Vec2, seconds_left: F32 = fire_seconds }

pub type Air { pub readonly motes: List<Mote> = [], fires: List<Fire> = [], rolls: Int = 0 }

pub fn Air.new() -> Air { Air {} }

// Adds `count` motes. A fraction of one is the chance of one more.
pub fn Air.release(edit self, kind: Kind, at: Vec2, count: F32) {
  wanted = (count + @roll()).floor().to_int_clamped(0)
  for _ in 0..wanted {
    if @motes.size >= most_motes { _ = @motes.remove(0) }
    angle = @roll() * F32(tau)
    velocity = direction(angle) * (kind.speed * @roll())
    haste = mix(0.8, 1.6, @roll())
    @motes.push(Mote { kind, at, velocity, angle, haste })
  }
}

pub fn Air.light_fern(edit self, at: Vec2) { @fires.push(Fire { at }) }

pub fn Air.pass_time(edit self, seconds: F32) {
  for edit mote in @motes {
    mote.at += mote.velocity * seconds
    mote.velocity *= exp(-seconds * 1.6)
    mote.age += seconds * mote.haste / mote.kind.seconds
  }

  @motes.retain(mote => mote.age < 1)
  for fire in copy @fires {
    strength = (fire.seconds_left / fire_seconds).sqrt()
    @release(:fern_flame, fire.at, 44 * strength * seconds)
    @release(:fern_smoke, fire.at, 10 * strength * seconds)
  }

  for edit fire in @fires { fire.seconds_left -= seconds }
  @fires.retain(fire => fire.seconds_left > 0)
}

fn Air.roll(edit self) -> F32 {
  @rolls += 1
  random(@rolls)
}
