#!/usr/bin/env -S python3 -B
"""The mouse's middle button doesn't press the stick, and a pen does."""

from chromium import open_tab, wait_for

POOL, DRY_GROUND = (141, 350), (780, 110)

HOT_GOB = "180,000 on the stick, 0% set"
BLACK_GOB = "180,000 on the stick, 100% set"

# This is what Steady gives on this window's map.
UNITS_A_SECOND = 298_800


def play(tab, seconds):
    """Waits by the lava's clock, which runs slow on a busy machine."""
    goal = tab.figure("erupted") + seconds * UNITS_A_SECOND
    wait_for(f"{seconds} seconds of play", lambda: tab.figure("erupted") >= goal)


def gather_gob(tab, pointer):
    tab.press("g")
    tab.mouse("mousePressed", *POOL, pointer=pointer)
    wait_for("a full gob", lambda: tab.text(".gob") == HOT_GOB)


def expect_click_to_drop_black_gob(tab, pointer):
    assert tab.text(".gob") == BLACK_GOB
    tab.click_at(*DRY_GROUND, pointer=pointer)
    wait_for("the drop", lambda: tab.text(".gob") == "")
    assert tab.text("header p").startswith("Thunk!")


def only_the_main_button_drops_a_gob(tab):
    gather_gob(tab, "mouse")
    tab.mouse("mouseReleased", *POOL)
    wait_for("the gob to set", lambda: tab.text(".gob") == BLACK_GOB)
    tab.click_at(*DRY_GROUND, button="middle")
    play(tab, 1)
    expect_click_to_drop_black_gob(tab, "mouse")


def a_pen_holds_through_a_menu_until_it_moves_with_no_button_down(tab):
    gather_gob(tab, "pen")
    tab.run("""() => {
      const signal = new PointerEvent("contextmenu", { bubbles: true, pointerType: "pen" })
      document.querySelector("canvas").dispatchEvent(signal)
    }""")
    play(tab, 2)
    assert tab.text(".gob") == HOT_GOB

    tab.mouse("mouseMoved", POOL[0] + 5, POOL[1], button="none", pointer="pen")
    play(tab, 8)
    expect_click_to_drop_black_gob(tab, "pen")


for check in [
    only_the_main_button_drops_a_gob,
    a_pen_holds_through_a_menu_until_it_moves_with_no_button_down,
]:
    with open_tab() as tab:
        tab.resize(1280, 760)
        tab.visit()
        check(tab)
