#!/usr/bin/env -S python3 -B
"""The whole picture comes back after the browser has lost its graphics."""

from chromium import open_tab, wait_for

# These put the canvases on a GPU that's drawn in software, and let it be reset again and again.
FLAGS = [
    "--enable-gpu",
    "--use-angle=swiftshader",
    "--enable-unsafe-swiftshader",
    "--ignore-gpu-blocklist",
    "--enable-gpu-rasterization",
    "--disable-gpu-process-crash-limit",
]

# It reads a copy, since Chromium takes a canvas off the GPU if that's read from.
SNAPSHOT = """() => {
  window.snapshot = () => {
    const stage = document.querySelector("canvas")
    const pen = new OffscreenCanvas(stage.width, stage.height).getContext("2d")
    pen.drawImage(stage, 0, 0)
    return pen.getImageData(0, 0, stage.width, stage.height)
  }
}"""

POOL = (83, 214)


def reset_graphics(tab):
    tab.run("""() => {
      const stage = document.querySelector("canvas")
      window.is_restored = false
      stage.addEventListener("contextrestored", () => is_restored = true, { once: true })
    }""")
    tab.call_browser("Browser.crashGpuProcess")
    wait_for("the graphics", lambda: tab.run("() => is_restored"))


def count_pixels(tab, left, top, right, bottom, condition):
    count = """(left, top, right, bottom) => {
      const { data, width } = snapshot()
      let count = 0
      for (let y = top; y < bottom; y++) {
        for (let x = left; x < right; x++) {
          const [r, g, b] = data.subarray(4 * (y * width + x))
          if (CONDITION) count += 1
        }
      }

      return count
    }"""
    return tab.run(count.replace("CONDITION", condition), left, top, right, bottom)


# The surf is pale too, but it's only a thin line.
def has_steam(tab):
    return count_pixels(tab, 450, 0, 750, 428, "Math.min(r, g, b) > 130") > 4000


# They fly out over the dark wall of the cone, behind the pool.
def has_sparks(tab):
    return count_pixels(tab, 0, 150, 48, 280, "r > 180 && g > 100") > 3


# It rises from the pool over the cone's wall, and is far larger than a spark.
def has_flame(tab):
    return count_pixels(tab, 75, 160, 110, 185, "r > 220 && g > 110") > 50


def steam_sparks_and_flame_come_back(tab):
    reset_graphics(tab)
    wait_for("steam", lambda: has_steam(tab))
    wait_for("sparks", lambda: has_sparks(tab))
    tab.mouse("mousePressed", *POOL)
    wait_for("a flame", lambda: has_flame(tab))
    tab.mouse("mouseReleased", *POOL)


# This counts frames, which come slowly from a GPU in software. A real one draws 30 in a second.
CHANGED_PIXELS = """async () => {
  let changed
  for (let frame = 0; frame < 30 && changed !== 0; frame++) {
    await new Promise(requestAnimationFrame)
    const after = new Uint32Array(snapshot().data.buffer)
    changed = before.filter((pixel, i) => pixel != after[i]).length
  }

  return changed
}"""


def let_it_draw(tab):
    for _ in range(3):
        tab.run("() => new Promise(requestAnimationFrame)")


# The view has to come from the worker, even during a pause. It dims all that isn't lava.
def toggle_view_under_crust(tab):
    ground = lambda: tab.run("it => [...snapshot().data.slice(it, it + 3)]", 4 * (5 * 750 + 300))
    let_it_draw(tab)
    before = ground()
    tab.press("x")
    wait_for("the view to change", lambda: ground() != before)


def expect_reset_to_change_nothing(tab):
    let_it_draw(tab)
    tab.run("() => { window.before = new Uint32Array(snapshot().data.buffer) }")
    assert tab.run("() => new Set(before).size") > 1000, "there's no picture to lose"
    words = tab.text("main")
    reset_graphics(tab)
    changed = tab.run(CHANGED_PIXELS)
    assert changed == 0, f"{changed} pixels haven't come back"
    assert tab.text("main") == words and tab.box('[aria-label="Play"]')


def a_paused_page_comes_back_just_as_it_was(tab):
    # The air has steam, sparks, smoke and flames in it, and there's a gob on the stick.
    tab.press("g")
    tab.mouse("mousePressed", *POOL)
    wait_for("a full gob", lambda: tab.text(".gob").startswith("180,000"))
    wait_for("steam", lambda: has_steam(tab))
    tab.press("p")
    tab.mouse("mouseReleased", *POOL)
    toggle_view_under_crust(tab)
    expect_reset_to_change_nothing(tab)

    # What has been painted again has to outlast another reset, and so does a new slope.
    toggle_view_under_crust(tab)
    expect_reset_to_change_nothing(tab)
    tab.click("New slope")
    wait_for("a new slope", lambda: tab.text("header p").startswith("Here's your stick"))
    wait_for("its first frame", lambda: tab.figure("erupted") > 0)
    tab.press("p")
    expect_reset_to_change_nothing(tab)


with open_tab(*FLAGS) as tab:
    tab.resize(750, 520)
    tab.visit()
    tab.run(SNAPSHOT)
    wait_for("the flow to reach the sea", lambda: tab.text(".land dd") != "0.00 m²")
    steam_sparks_and_flame_come_back(tab)
    a_paused_page_comes_back_just_as_it_was(tab)
