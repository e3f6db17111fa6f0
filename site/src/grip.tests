import shading { vec2 }

import ./lava/samples { plot, ramp }
import ./stick { Hand, Stick }

// A pool that's some twelve cells across, at the west end of level ground.
fn pool() -> Eruption {
  var eruption = Eruption(ramp(50_000, 0))
  for _ in 0..20 { _ = eruption.tick(15_000) }
  eruption
}

const in_lava = vec2(4, 5)
const on_ground = vec2(18, 5)

test "each press has one first poke, and one first poke in lava" {
  var eruption = pool(), grip = Grip()
  way = [(1, on_ground), (1, on_ground), (1, in_lava), (1, on_ground), (1, in_lava), (2, in_lava)]
  deeds = way.map(((number, at)) => grip.prod(edit eruption, Prod { at, press: Press { number } }))
  pokes = deeds.filter_map(deed => if deed is :poke(poke) { poke } else { none })
  expect pokes.map(poke => poke.is_first) == [true, false, false, false, false, true]
  expect pokes.map(poke => poke.is_first_lava) == [false, false, true, false, false, true]
}

const scooping = Press { number: 1, scoops: true }

test "a drag gathers from where it first finds lava, and only in the ticks that it spends there" {
  var eruption = pool(), grip = Grip()
  _ = grip.prod(edit eruption, Prod { at: on_ground, press: scooping })
  grip.tick(edit eruption, :on_map(on_ground))
  expect eruption.field.rock.gob.is_empty()

  for x in [4, 3, 4, 5] {
    _ = grip.prod(edit eruption, Prod { at: vec2(F32(x), 5), press: scooping })
  }

  expect eruption.field.rock.gob.units == 60_000
  for hold in [Hold.on_map(in_lava), :on_map(on_ground), :in_margin, :on_map(vec2(5, 6))] {
    grip.tick(edit eruption, hold)
  }

  expect eruption.field.rock.gob.units == 68_000 and eruption.field.rock.gob.solid() == 0
}

test "a second press drops the gob even before a tick has passed, and then does nothing" {
  press = Press { number: 2, scoops: each(false, true) }
  var eruption = pool(), grip = Grip()
  _ = grip.prod(edit eruption, Prod { at: in_lava, press: scooping })
  expect grip.prod(edit eruption, Prod { at: on_ground, press }) is :drop(_)

  before = (eruption.field.rock, eruption.holes)
  for _ in 0..3 {
    expect grip.prod(edit eruption, Prod { at: vec2(2, 2), press }) is :nothing
    grip.tick(edit eruption, :on_map(vec2(2, 2)))
  }

  expect (eruption.field.rock, eruption.holes) == before and eruption.field.rock.gob.is_empty()
}

test "Another does nothing before the first drop, or while there's a gob on the stick" {
  var eruption = pool(), grip = Grip()
  expect grip.another(edit eruption) is :nothing and eruption.field.rock.gob.is_empty()
  for number in [1, 3] {
    _ = grip.prod(edit eruption, Prod { at: in_lava, press: Press { number, scoops: true } })
    before = eruption.field.rock
    expect grip.another(edit eruption) is :nothing and eruption.field.rock == before
    drop = Prod { at: on_ground, press: Press { number: number + 1 } }
    expect grip.prod(edit eruption, drop) is :drop(_)
  }
}

test "a twin and its own twin come from where the drag first found lava, whatever is poked since" {
  var eruption = pool(), grip = Grip()
  _ = eruption.tick(1_000_000)
  for at in [on_ground, in_lava, vec2(8, 5)] {
    _ = grip.prod(edit eruption, Prod { at, press: scooping })
    grip.tick(edit eruption, :on_map(at))
  }

  for number in [2, 5] {
    // These are a drop, a poke with Scoop off, and a miss with it on.
    _ = grip.prod(edit eruption, Prod { at: vec2(11, 2), press: Press { number } })
    _ = grip.prod(edit eruption, Prod { at: vec2(8, 5), press: Press { number: number + 1 } })
    miss = Prod { at: vec2(18, 9), press: Press { number: number + 2, scoops: true } }
    _ = grip.prod(edit eruption, miss)

    before = eruption.field.rock.molten
    expect grip.another(edit eruption) is :twin
    source = plot.cells_near(in_lava, 3.4)
    expect source.sum(cell => before[cell] - eruption.field.rock.molten[cell]) == 68_000
    expect eruption.field.rock.gob.units == 68_000
  }
}

// The pool never runs short. The sea is deep, so nothing that's dropped there can be scooped up.
table Place | point: Vec2 {
  lava      | vec2(4, 5)
  sea       | vec2(19, 5)
  margin    | vec2(4, -3)
}

type Actor = mouse | keyboard
type Ticks = Int where 0 <= it <= 40
type Action = press(Actor, Bool) | release(Actor) | jump(Actor, Place) | another | frame(Ticks)
type Actions = List<Action> where it.size <= 24

fn hand_of(actor: Actor) -> Hand {
  if actor == :mouse { :mouse } else { :keyboard }
}

type Purpose = poking | scooping | unknown(scoops: Bool)

// README.md's rules for gobs and twins, as if each action took effect at once. It shares no code
// and no constant with the grip, so that one slip can't change both.
data Model {
  place: Place = :lava,
  presser: Actor? = none,
  purpose: Purpose = :poking,
  units: Int = 0,
  ticks_lifted: Int = 0,
  // The units and ticks of the last gob that was dropped.
  dropped: (Int, Int) = (0, 0),
}

fn Model.touch(edit self) {
  if @presser is none or @place == :margin { return }
  if @purpose is :unknown(scoops) {
    @purpose = if scoops and @units == 0 { :scooping } else { :poking }
    if @units > 0 { @dropped = (@units, @ticks_lifted) }
    (@units, @ticks_lifted) = (0, 0)
  }

  if @purpose == :scooping and @place == :lava and @units == 0 { @units = 60_000 }
}

fn Model.act(edit self, action: Action) {
  match action {
    :press(actor, scoops) => if @presser is none {
      (@presser, @purpose) = (actor, :unknown(scoops))
    }
    :release(actor) => if @presser == actor { @presser = none }
    :jump(actor, place) => if @presser is none or @presser == actor { @place = place }
    :another => if @presser is none and @units == 0 { (@units, @ticks_lifted) = @dropped }
    :frame(ticks) => if @presser is none or @purpose != :scooping {
      @ticks_lifted += ticks
    } else if @place == :lava {
      @units = min(@units + 4000 * ticks, 180_000)
    }
  }

  @touch()
}

fn expect_as_modeled(actions: [Action]) {
  var eruption = Eruption(ramp(5_000_000, 1_000_000))
  var grip = Grip()
  var stick = Stick(plot, Place.lava.point)
  var model = Model {}
  _ = eruption.tick(50_000_000)
  for action in actions + [:frame(1)] {
    model.act(action)
    match action {
      :press(actor, scoops) => stick.press(hand_of(actor), scoops: scoops)
      :release(actor) => stick.release(hand_of(actor))
      :jump(actor, place) => {
        stick.displace()
        stick.move_to(hand_of(actor), place.point)
      }
      :another => _ = stick.ask_for_another()
      :frame(ticks) => {
        for move in stick.take_moves() { _ = grip.make(edit eruption, move) }
        for _ in 0..ticks { grip.tick(edit eruption, stick.hold()) }
        gob = eruption.field.rock.gob
        expect gob.units == model.units
        expect gob.solid() == model.units * min(model.ticks_lifted, 150) / 150
      }
    }
  }
}

test "however two hands press, move and let go between frames, the gob is as the rules say" (
  actions: Actions,
) {
  set_time_limit(3m)
  expect_as_modeled(actions)
}

// Few generated runs get as far as a drop by themselves.
test "and so it is after a gob has been dropped, when there can be twins" (
  held: Ticks,
  carried: Ticks,
  actions: Actions,
) {
  set_time_limit(3m)
  lift: List<Action> = [:press(:mouse, true), :frame(held), :release(:mouse), :frame(carried)]
  drop: List<Action> = [:press(:mouse, false), :release(:mouse)]
  expect_as_modeled(lift + drop + actions)
}
