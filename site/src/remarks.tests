const flowing = Readings { molten: 5, solid: 4, erupted: 9 }
const building = Readings { ..flowing, new_land_cells: 1 }
const island = Readings { ..building, heaped_land_cells: 1 }
const cold = Readings { solid: 9, erupted: 9 }

expect about_change(Readings {}, flowing) is none
expect about_change(flowing, building) == first_land
expect about_change(building, building) is none
expect about_change(flowing, island) is none
expect about_change(island, Readings { ..island, new_land_cells: 2 }) == first_land
expect about_change(flowing, cold) == all_set
expect about_change(cold, flowing) == revived

// A frame's length, in 64ths of a second, which add up exactly.
type Gap = Int where 1 <= it <= 12

test "any news shows for just eight seconds, and four remarks for good" (touch: Touch, gap: Gap) {
  news: List<Text> = [about(touch), first_land, revived]
  for words in news + [welcome, loading, not_loaded, all_set] {
    var remark = Remark(words)
    for elapsed in 0..20 * 64 by gap {
      expect remark.shown() == if news.has(words) and elapsed >= 8 * 64 { "" } else { words }
      remark.pass_time(F32(gap) / 64)
    }
  }
}
