#!/usr/bin/env -S python3 -B
"""The controls and the figures fit the window, whatever the size of the browser's text."""

import random

from chromium import open_tab, wait_for

# The two smallest windows that the page has to fit and some other small ones, and then one on each
# side of every width at which the strip is laid out anew.
WINDOWS = [(300, 600), (320, 700), (360, 700), (390, 800), (568, 320), (600, 700)]
WINDOWS += [(width + step, 600) for width in (350, 560) for step in (-1, 0)]
WINDOWS += [(width + step, 320) for width in (940, 1150) for step in (-1, 0)]

LONGEST_REMARK = (
    "There's too little lava where that gob came from. "
    "Scoop from the vent's pool, which refills while the vent is open."
)

# Returns a line for each thing that's wrong with the page as it's now laid out.
FAULTS = """() => {
  const all = (selector, within = document) => [...within.querySelectorAll(selector)]
  const box = it => it.getBoundingClientRect()
  const contents = it => {
    const range = document.createRange()
    range.selectNodeContents(it)
    return box(range)
  }

  const holds = (outer, inner) =>
    inner.left > outer.left - 0.5 && inner.right < outer.right + 0.5
      && inner.top > outer.top - 0.5 && inner.bottom < outer.bottom + 0.5
  const overlap = (a, b) =>
    Math.min(a.right, b.right) - Math.max(a.left, b.left) > 0.5
      && Math.min(a.bottom, b.bottom) - Math.max(a.top, b.top) > 0.5

  const faults = [], page = document.documentElement
  const expect = (isSo, fault) => isSo || faults.push(fault)
  const name = it => it.ariaLabel ?? it.textContent
  const view = new DOMRect(0, 0, innerWidth, innerHeight), map = box(all("canvas")[0])
  expect(page.scrollWidth <= page.clientWidth, "the page scrolls sideways")
  expect(holds(view, map) && map.height >= innerHeight / 2, "the map has too little room")

  const strip = all(".dashboard :is(button, dl > div)"), header = all(".scene header > *")
  expect(strip.length == 15 && header.length == 4, "something is missing")
  for (const it of strip) expect(!overlap(box(it), map), `${name(it)} covers the map`)
  for (const it of header) expect(holds(map, box(it)), `${name(it)} is cut off`)
  const parts = [...strip, ...header]
  parts.forEach((it, i) => {
    expect(holds(view, box(it)), `${name(it)} is off the screen`)
    expect(contents(it).width < box(it).width + 0.5, `${name(it)} spills out`)
    for (const other of parts.slice(0, i)) {
      expect(!overlap(box(it), box(other)), `${name(it)} overlaps ${name(other)}`)
    }
  })

  for (const button of all("button")) {
    const { x, y, width, height } = box(button)
    const hit = document.elementFromPoint(x + width / 2, y + height / 2)
    expect(hit?.closest("button") == button, `the middle of ${name(button)} isn't its own`)
    expect(width >= 24 && height >= 24, `${name(button)} is too small`)
  }

  return faults
}"""


def set_text_size(tab, pixels):
    tab.call("Page.setFontSizes", fontSizes={"standard": pixels})


def sound_comes_on(tab):
    set_text_size(tab, 24)
    tab.resize(360, 700)
    tab.visit()
    at_first = tab.figure("erupted")
    wait_for("a second of play", lambda: tab.figure("erupted") > at_first + 181_200)
    before = tab.figure("erupted")
    tab.click("Sound")
    assert tab.run("() => document.querySelector('[aria-label=Sound]').ariaPressed") == "true"

    def has_risen():
        erupted = tab.figure("erupted")
        assert erupted >= before, "a new slope began"
        return erupted > before + 181_200

    wait_for("another second of play", has_risen)


def show_everything(tab):
    """Leaves the page paused, with a remark, the legend and Another all showing."""
    set_text_size(tab, 16)
    tab.resize(750, 520)
    tab.visit()
    tab.press("g")
    tab.click_at(83, tab.box("canvas")["height"] / 2)
    tab.click_at(400, 350)
    wait_for("Another", lambda: tab.text(".another"))
    tab.press("x")
    tab.press("p")

    # An hour of Surge gives figures as long as these.
    tab.run("""() => {
      for (const it of document.querySelectorAll(".ledger dd")) it.innerText = "8,888,888,888"
      document.querySelector(".land dd").innerText = "88.88 m²"
    }""")

    tab.run("it => document.querySelector('header p').innerText = it", LONGEST_REMARK)


def draw_window(dice):
    least_width, least_height = dice.choice([(300, 600), (568, 320)])
    more = lambda: int(1500 * dice.random() ** 3)
    return least_width + more(), least_height + more()


def everything_fits(tab):
    show_everything(tab)
    dice, faults = random.Random(1), []
    for is_touch_screen in [False, True]:
        tab.call("Emulation.setTouchEmulationEnabled", enabled=is_touch_screen)
        for pixels in range(16, 25):
            set_text_size(tab, pixels)
            windows = WINDOWS if pixels % 4 == 0 else []
            for width, height in windows + [draw_window(dice) for _ in range(8)]:
                tab.resize(width, height)
                if found := tab.run(FAULTS):
                    faults.append(f"{pixels}px, {width}x{height}, touch {is_touch_screen}: {found}")

    assert not faults, "\n".join([f"{len(faults)} layouts are wrong:", *faults])


def the_guide_has_the_browsers_text_size(tab):
    set_text_size(tab, 24)
    tab.resize(300, 600)
    tab.visit()
    tab.press("?")
    wait_for("the guide", lambda: tab.text(".guide p"))
    assert tab.run("() => getComputedStyle(document.querySelector('.guide p')).fontSize") == "21px"
    assert tab.run("""() => {
      const guide = document.querySelector(".guide")
      return guide.scrollWidth <= guide.clientWidth
    }""")


for check in [everything_fits, the_guide_has_the_browsers_text_size, sound_comes_on]:
    with open_tab() as tab:
        check(tab)
