// What the page says about what has just happened.
import ./grip { Deed, Poke }
import ./lava/eruption { Touch }
import ./lava/heap { Heap }
import ./readings { Readings }

pub const loading = "Waking the volcano…"
pub const not_loaded = "The volcano couldn't be loaded. Check your connection, and reload the page."
pub const welcome = "Here's your stick. Poke the dark crust near its edge."
pub const first_land = "It has reached the sea, and is building new land."
pub const all_set = "It has all set. Open the vent to send a new flow across it."
pub const revived = "Here it comes again."
pub const scooped = "You've got a gob! Hold for more, then let go and press again to drop it."
pub const twinned = "Here's another. Press to drop it."

pub const where_to_scoop = "Scoop from the vent's pool, which refills while the vent is open."
pub const too_little_lava = "There's too little lava where that gob came from. {where_to_scoop}"

// These stay until another replaces them, and any other remark goes when its time is up.
const lasting: List<Text> = [loading, not_loaded, welcome, all_set]
const news_seconds: F32 = 8

// `age` is the seconds of play since it was said.
pub type Remark { words: Text, age: F32 = 0 }

pub fn Remark.new(words: Str) -> Remark { Remark { words } }

pub fn Remark.pass_time(edit self, seconds: F32) { @age += seconds }

pub fn Remark.shown(self) -> Text {
  if @age < news_seconds or lasting.has(@words) { @words } else { "" }
}

pub table about(touch: Touch) -> Str {
  :crust or :bare_lava => "You're through! Hold to keep it open, or drag to cut a gash."
  :set_rock            => "That has set for good. Try where the cracks still glow."
  :ground              => "That's only the ground. Go on, poke the lava."
  :sea                 => "That's the sea. It's good for putting a stick out."
}

// There's room for one remark, so this gives the last that a frame calls for. News of the flow,
// such as that the sea has just set the last of the lava, is bigger than that of a drop or of
// Another. A poke's remark answers what the stick is doing now, so it replaces even that.
pub fn about_frame(before: Readings, after: Readings, deeds: [Deed]) -> Text? {
  news = about_change(before, after)
  var latest = news
  for deed in deeds {
    words = about_deed(deed) else continue
    latest = if deed is :poke(_) { words } else { news else words }
  }

  latest
}

fn about_deed(deed: Deed) -> Text? {
  match deed {
    :poke(poke) => about_poke(poke)
    :drop(heap) => about_heap(heap)
    :twin => twinned
    :too_little_lava => too_little_lava
    :nothing => none
  }
}

// Only the first thing that a press hits, and its first lava, get one, so a drag doesn't chatter.
fn about_poke(poke: Poke) -> Text? {
  if poke.lifts_gob() { return scooped }
  if poke.is_first or poke.is_first_lava { about(poke.touch) } else { none }
}

fn about_heap(heap: Heap) -> Text {
  if heap.is_in_sea {
    return "Splash! Gobs make islands where it's shallow, and sink where it's deep."
  }

  if heap.molten() > 0 {
    return "Splat! Let a gob go black first, and it stays where it lands."
  }

  "Thunk! That's ground now. A row of those will turn a flow aside."
}

pub fn about_change(before: Readings, after: Readings) -> Text? {
  if before.erupted == 0 { return none }
  if before.molten > 0 and after.molten == 0 { return all_set }
  if before.molten == 0 and after.molten > 0 { return revived }
  if not before.has_flowed_to_sea() and after.has_flowed_to_sea() { return first_land }
  none
}
