#!/usr/bin/env python3
"""When the browser asks for reduced motion, the desk is still, and a manner can still be noted."""
import sys

sys.dont_write_bytecode = True
from chromium import Tab, open_browser

# This goes by the styles, so it also finds an entrance that has already ended.
ANIMATIONS = """() => [...document.querySelectorAll("*")]
    .flatMap(it => [null, "::before", "::after"].map(part => getComputedStyle(it, part).animationName))
    .filter(name => name != "none")"""

NOTES = """() => [...document.querySelectorAll(".asked .note")].map(it => it.textContent)"""


def animations_at_the_desk(browser, preference):
    tab = Tab(browser, 1280, 900)
    tab.send("Emulation.setEmulatedMedia", features=[{"name": "prefers-reduced-motion", "value": preference}])
    tab.open_game(1, [])
    tab.press("Hester: Watch closely")
    assert tab.run(NOTES) == ["puffs up (fading)"]

    tab.press("Register Hester & Winifred")
    names = set()
    for ticket in range(1, 7):
        tab.call(ticket)
        names.update(tab.run(ANIMATIONS))
    return names


with open_browser() as browser:
    usual = animations_at_the_desk(browser, "no-preference")
    assert usual >= {"puff", "appear", "thump"}, usual
    reduced = animations_at_the_desk(browser, "reduce")
    assert not reduced, reduced
