#!/usr/bin/env python3
"""The game has to fit a phone whose default type is as large as README.md allows."""
import sys

sys.dont_write_bytecode = True
from chromium import Tab, open_browser

# Each is a width and a size of type.
PHONES = [(390, 24), (320, 20), (320, 16)]

# Lists what's wrong with the open dialog, or else with the page.
FAULTS = """() => {
    const screen = document.querySelector("dialog[open]") ?? document.body, faults = [];
    const boxOf = element => element.getBoundingClientRect();
    const overlap = (a, b) => Math.min(a.right, b.right) - Math.max(a.left, b.left) > 0.5
        && Math.min(a.bottom, b.bottom) - Math.max(a.top, b.top) > 0.5;

    for (const it of [document.documentElement, screen, ...screen.querySelectorAll(".circles")])
        if (it.scrollWidth > it.clientWidth) faults.push(`${it.className || it.localName} scrolls sideways`);

    for (const number of screen.querySelectorAll(".ticket-number"))
        if ([...screen.querySelectorAll(".queue .cameo")].some(face => overlap(boxOf(number), boxOf(face))))
            faults.push(`ticket ${number.textContent} overlaps a portrait`);
    return faults;
}"""


def solving(tickets):
    """Moves that ask every question and make every challenge, and so uncover every bond."""
    witches, animals = zip(*tickets)
    moves = []
    for people, suspects in [(witches, animals), (animals, witches)]:
        for who in people:
            for topic in ["manner", "fear", "appetite"]:
                moves.append({"ask": [who, {"habit": topic}]})
                moves += [{"challenge": {"who": who, "topic": topic, "suspect": it}} for it in suspects]
    return moves


def screens(tab):
    """Shows one screen after another, and yields each one's name."""
    tab.open_game(6, [])
    for state, moves in [("fresh", []), ("solved", solving(tab.tickets()))]:
        tab.open_game(6, moves)
        yield f"day 6, {state}"
        tab.press("Scales")
        yield f"day 6, {state}, Scales"


def main():
    failures = 0
    with open_browser() as browser:
        for width, type_size in PHONES:
            tab = Tab(browser, width, 700, type_size)
            for screen in screens(tab):
                for fault in tab.run(FAULTS):
                    print(f"{width} wide, type of {type_size}, {screen}: {fault}")
                    failures += 1
    return 1 if failures else 0


if __name__ == "__main__":
    sys.exit(main())
