import shading { vec2 }

import ./lava/gob { Gob }

const flowing = Readings { molten: 5, solid: 4, erupted: 9 }
const building = Readings { ..flowing, new_land_cells: 1 }
const island = Readings { ..building, heaped_land_cells: 1 }
const cold = Readings { solid: 9, erupted: 9 }

expect about_change(Readings {}, flowing) is none
expect about_change(flowing, building) == first_land
expect about_change(building, building) is none
expect about_change(flowing, island) is none
expect about_change(island, Readings { ..island, new_land_cells: 2 }) == first_land
expect about_change(flowing, cold) == all_set
expect about_change(cold, flowing) == revived

fn poke_at_sea(is_first: Bool) -> Deed {
  :poke(Poke { at: vec2(0, 0), touch: :sea, is_first, is_first_lava: false, scoops: false })
}

const splash = Heap { at: vec2(0, 0), gob: Gob { units: 5 }, is_in_sea: true }

test "a frame with no news gets the remark of its last deed that has one" {
  expect about_frame(flowing, flowing, [:nothing, poke_at_sea(false)]) is none
  expect about_frame(flowing, flowing, [:twin, :drop(splash)]) == about_heap(splash)
  expect about_frame(flowing, flowing, [:drop(splash), :twin, :nothing]) == twinned
  expect about_frame(flowing, flowing, [poke_at_sea(true), :too_little_lava]) == too_little_lava
}

test "news of the flow outranks a drop or Another, and gives way only to a poke that comes last" {
  deed = each(Deed.drop(splash), :twin, :too_little_lava)
  expect about_frame(flowing, cold, []) == all_set
  expect about_frame(flowing, cold, [deed, poke_at_sea(false)]) == all_set
  expect about_frame(flowing, cold, [poke_at_sea(true), deed]) == all_set
  expect about_frame(flowing, cold, [deed, poke_at_sea(true), :nothing]) == about(:sea)
}

// A frame's length, in 64ths of a second, which add up exactly.
type Gap = Int where 1 <= it <= 12

test "any news shows for just eight seconds, and four remarks for good" (touch: Touch, gap: Gap) {
  news: List<Text> = [about(touch), first_land, revived]
  for words in news + [welcome, loading, not_loaded, all_set] {
    var remark = Remark(words)
    for elapsed in 0..20 * 64 by gap {
      expect remark.shown() == if news.has(words) and elapsed >= 8 * 64 { "" } else { words }
      remark.pass_time(F32(gap) / 64)
    }
  }
}
