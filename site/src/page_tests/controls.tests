// The vent's buttons, Sound, New slope, the guide and the shortcuts.
import test_tabs { BrowserTab, css, wait }

import ./sights { Listener, figure, is_on, remark, sounds }
import ./steps { Spot, canvas, click, crust, open_page, open_sea }
import /site/src/audio { Speaker }
import /site/src/help
import /site/src/remarks

with test_tabs

const switch_labels: List<Text> = ["Scoop", "Sound", "See under the crust"]

// Those of the vent's buttons that show as pressed.
fn vent(tab: BrowserTab) -> List<Text> { tab.texts(css(".vent [aria-pressed=true]")) }

test "the figures add up, and grow as fast as the vent is set to" {
  set_time_limit(3m)
  tab = open_page()

  // This window's map has 151 columns.
  rates = [("Surge", 407_700), ("Shut", 0), ("Trickle", 72_480), ("Steady", 181_200)]
  for (label, units_a_second) in rates {
    tab.click(label)
    wait(400ms)
    before = figure(tab, "erupted")
    wait(1s)
    expect vent(tab) == [label]
    expect figure(tab, "erupted") == before + units_a_second
    expect figure(tab, "molten") + figure(tab, "solid") == before + units_a_second
  }

  expect figure(tab, "molten") > figure(tab, "solid") > 0
  expect tab.texts(css(".land dd")) == ["0.00 m²"]
}

test "the sound starts off, and the page goes on working with it on" {
  set_time_limit(3m)
  tab = open_page()
  expect not is_on(tab, "Sound")
  tab.click("Sound")
  for spot in [crust(tab), open_sea] {
    click(tab, spot)
    wait(600ms)
  }

  expect is_on(tab, "Sound") and remark(tab).starts_with("That's the sea.")
  tab.click("Sound")
  expect not is_on(tab, "Sound")
}

test "no sound starts before the sound is on, or after it's off" with Speaker = Listener {} {
  set_time_limit(3m)
  tab = open_page()
  click(tab, crust(tab))
  wait(600ms)
  expect sounds() == []

  tab.click("Sound")
  click(tab, crust(tab) + Spot(40, 0))
  wait(600ms)
  expect sounds().has(:rumble) and sounds().has(:crunch)

  tab.click("Sound")
  heard = sounds()
  for spot in [crust(tab) + Spot(80, 0), open_sea] {
    click(tab, spot)
    wait(600ms)
  }

  wait(2s)
  expect sounds() == heard
}

test "a new slope starts afresh, even if it's asked for twice while all is shut and paused" {
  set_time_limit(3m)
  tab = open_page()
  at_first = figure(tab, "erupted")
  wait(2s)
  click(tab, open_sea)
  wait(600ms)
  tab.click("Shut")
  tab.click("Pause")
  tab.double_click("New slope")
  wait(1s)
  expect remark(tab) == remarks.welcome and tab.is_visible("Pause")
  expect 30 * 181_200 < figure(tab, "erupted") <= at_first + 36_240
}

test "a new slope leaves Scoop, the view under the crust and Sound on, with the vent on Steady" {
  set_time_limit(3m)
  tab = open_page(1280, 760)
  for label in switch_labels + ["Surge", "New slope"] { tab.click(label) }
  wait(1s)
  expect switch_labels.all(label => is_on(tab, label)) and tab.is_visible("Near bursting")
  expect vent(tab) == ["Steady"]
}

test "the guide opens and closes, and the keys that it lists work" {
  set_time_limit(3m)
  tab = open_page()
  tab.click("Field guide")
  expect tab.is_visible("A field guide")
  expect tab.is_visible("Build with gobs") and tab.is_visible("Scoop on or off")
  expect tab.is_visible("Press Another") and tab.is_visible("Another gob like the last")
  tab.click("Back to the lava")
  expect not tab.is_visible("A field guide")
  for key in ["x", "p", "s"] { tab.press(key) }
  expect tab.is_visible("Near bursting") and tab.is_visible("Play") and is_on(tab, "Sound")
  tab.press("?")
  expect tab.is_visible("A field guide")
}

// Whatever a key can turn on or off.
fn switches(tab: BrowserTab) -> List<Bool> {
  switch_labels.map(label => is_on(tab, label)) + [tab.is_visible("Play")]
}

test "while the guide is open the lava goes on and the shortcuts do nothing, and Escape closes it" {
  set_time_limit(3m)
  tab = open_page(1280, 760)
  tab.click("Field guide")
  for key in ["p", "x", "g", "s"] { tab.press(key) }
  before = figure(tab, "erupted")
  wait(1s)
  expect figure(tab, "erupted") == before + 298_800 and tab.is_visible("A field guide")
  tab.press("escape")
  expect not tab.is_visible("A field guide") and switches(tab) == [false, false, false, false]
}

test "a key that's held acts once, however often it repeats" {
  set_time_limit(3m)
  tab = open_page()
  tab.focus(canvas)

  // The guide takes the keys once it's open. Space comes last, so that it has a pause to end.
  // A needs a drop first, so it's in another.tests.
  commands = help.commands.filter(command => command.id is not :help | :another)
  keys = commands.map(command => Text(command.keys))
  for key in keys + ["space"] {
    before = switches(tab)
    tab.key_down(key)
    after = switches(tab)
    expect after != before
    for _ in 0..3 {
      tab.key_repeat(key)
      expect switches(tab) == after
    }

    tab.key_up(key)
  }
}
