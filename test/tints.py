#!/usr/bin/env python3
"""A card's color mustn't tell who has swapped. On day 1, that's tickets 1, 2, 3 and 5."""
import sys

sys.dont_write_bytecode = True
from chromium import Tab, open_browser

# Gives the colors of each card that matches, by the pair that's on it.
COLORS = """selector => Object.fromEntries([...document.querySelectorAll(selector)].map(card => {
    const style = getComputedStyle(card);
    return [card.ariaLabel, [style.background, style.color, style.borderColor].join()];
}))"""


def expect_six_alike(cards):
    assert len(cards) == 6 and len(set(cards.values())) == 1, cards


with open_browser() as browser:
    tab = Tab(browser, 1280, 900)
    tab.open_game(1, [])
    at_the_desk = {}
    for ticket in range(1, 7):
        tab.call(ticket)
        at_the_desk |= tab.run(COLORS, ".pairing")
    expect_six_alike(at_the_desk)

    tab.press("Scales")
    before = tab.run(COLORS, ".option")
    expect_six_alike(before)

    tab.open_game(1, [
        {"ask": ["goose", {"habit": "appetite"}]},
        {"challenge": {"who": "goose", "topic": "appetite", "suspect": "bryony"}},
    ])
    tab.press("Scales")
    after = tab.run(COLORS, ".option")
    tint = after.pop("Bryony & Winifred")
    assert after == before and tint not in before.values(), (tint, after)
