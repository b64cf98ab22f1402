#!/usr/bin/env python3
"""The game has to fit a phone whose default type is as large as README.md allows."""
import sys

sys.dont_write_bytecode = True
from chromium import Tab, open_browser, solving

# Each is a width and a size of type. The last is where a single row of tickets is at its tightest.
WINDOWS = [(390, 24), (320, 20), (320, 16), (810, 16)]

# Between them, these days have the whole cast, a circle of four tickets and a three-digit number.
DAYS = [6, 1, 2, 365]

# Lists what's wrong with the open dialog, or else with the page.
FAULTS = """typeSize => {
    const root = document.documentElement, screen = document.querySelector(":modal") ?? document.body;
    const faults = new Set(), boxOf = it => it.getBoundingClientRect();
    const all = selector => [...screen.querySelectorAll(selector)];
    const overlap = (a, b) => Math.min(a.right, b.right) - Math.max(a.left, b.left) > 0.5
        && Math.min(a.bottom, b.bottom) - Math.max(a.top, b.top) > 0.5;

    // A stamp is at its largest as its entrance begins.
    const entrances = all(".stamp").map(it => {
        it.style.animation = "none";
        boxOf(it);
        it.style.animation = "";
        return it.getAnimations()[0];
    });
    const scrollers = all("*").filter(it => getComputedStyle(it).overflowX == "auto");
    for (const it of [root, screen, ...scrollers])
        if (it.scrollWidth > it.clientWidth) faults.add(`${it.className || it.localName} scrolls sideways`);
    entrances.forEach(it => it.finish());

    const faces = all(".cameo").map(boxOf);
    for (const it of all(".ticket-number, .ticket-marks svg"))
        if (faces.some(face => overlap(boxOf(it), face))) faults.add("a ticket's number or mark is on a portrait");

    // Each word is in one piece, inside every box that holds it, and clear of the portraits.
    const texts = document.createTreeWalker(screen, NodeFilter.SHOW_TEXT), range = new Range();
    while (texts.nextNode()) {
        const text = texts.currentNode, parent = text.parentElement, holders = [];
        if (!parent.checkVisibility()) continue;
        for (let it = parent; it != screen.parentElement; it = it.parentElement)
            if (!["inline", "contents"].includes(getComputedStyle(it).display)) holders.push(boxOf(it));
        // What's only for screen readers is in a box of one pixel.
        if (holders.some(box => box.width < 2)) continue;

        for (const word of text.data.matchAll(/[^\\s-]+/g)) {
            range.setStart(text, word.index);
            range.setEnd(text, word.index + word[0].length);
            const box = boxOf(range), fault = what => faults.add(`"${word[0]}" ${what}`);
            // A font's box is taller than its ink, so only the middle of it counts.
            const ink = new DOMRect(box.x, box.y + box.height / 4, box.width, box.height / 2);

            if (range.getClientRects().length > 1) fault("is broken in two");
            if (holders.some(it => box.left < it.left - 1 || box.right > it.right + 1)) fault("leaves its box");
            if (faces.some(face => overlap(ink, face)) && !parent.closest(".scales > footer")) fault("is on a portrait");
            if (parseFloat(getComputedStyle(parent).fontSize) < 0.7 * typeSize) fault("hasn't been enlarged");
        }
    }
    return [...faults];
}"""


def screens_of_a_day(tab, number):
    tab.open_game(number, [])
    yield "the first ticket, unasked"
    tab.press("Scales")
    yield "the Scales, with no bond uncovered"

    tickets = tab.tickets()
    homes = [{"ask": [who, "home"]} for pair in tickets for who in pair]
    stamps = [{"stamp": {"witch": witch, "animal": animal}} for witch, animal in tickets]
    tab.open_game(number, solving(tickets) + homes + stamps)
    for ticket in range(1, len(tickets) + 1):
        tab.call(ticket)
        yield f"ticket {ticket}"

    for opener, closer in [
        ("Scales", "Put them away"), ("Casebook", "Put it away"), ("Handbook", "Put it away"),
        (f"Day {number}", "Never mind"),
    ]:
        tab.press(opener)
        yield opener
        tab.press(closer)

    tab.press("Take back")
    tab.press("Close the office")
    yield "the closing question"
    tab.press("Leave them alone")
    tab.run("() => document.querySelectorAll('details').forEach(it => it.open = true)")
    yield "the letters"


def screens(tab):
    """Shows one screen after another, and yields each one's name."""
    tab.run("() => localStorage.clear()")
    tab.load()
    yield "the Registrar's note"

    for label in ["Open the office", "Winifred: Any cravings?", "Challenge Winifred’s appetite"]:
        tab.press(label)
        yield f"after {label}"
    tab.run("() => document.querySelector('.suspects button:has([data-who=bryony])').click()")
    tab.settle()
    for label in ["Make the challenge", "Why did you leave Tansy, Bryony?"]:
        tab.press(label)
        yield f"after {label}"

    for number in DAYS:
        for screen in screens_of_a_day(tab, number):
            yield f"day {number}, {screen}"


def main():
    failures = 0
    with open_browser() as browser:
        for width, type_size in WINDOWS:
            tab = Tab(browser, width, 700, type_size)
            for screen in screens(tab):
                for fault in tab.run(FAULTS, type_size):
                    print(f"{width} wide, type of {type_size}, {screen}: {fault}")
                    failures += 1
    return 1 if failures else 0


if __name__ == "__main__":
    sys.exit(main())
