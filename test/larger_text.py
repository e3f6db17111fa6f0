#!/usr/bin/env -S python3 -B
"""The controls and the figures fit the window, whatever the size of the browser's text."""

from chromium import open_tab, wait_for


def set_text_size(tab, pixels):
    tab.call("Page.setFontSizes", fontSizes={"standard": pixels})


def sound_comes_on(tab):
    set_text_size(tab, 24)
    tab.resize(360, 700)
    tab.visit()
    at_first = tab.figure("erupted")
    wait_for("a second of play", lambda: tab.figure("erupted") > at_first + 181_200)
    before = tab.figure("erupted")
    tab.click("Sound")
    assert tab.run("() => document.querySelector('[aria-label=Sound]').ariaPressed") == "true"

    def has_risen():
        erupted = tab.figure("erupted")
        assert erupted >= before, "a new slope began"
        return erupted > before + 181_200

    wait_for("another second of play", has_risen)


with open_tab() as tab:
    sound_comes_on(tab)
