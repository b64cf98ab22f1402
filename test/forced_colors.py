#!/usr/bin/env python3
"""Each kind of line on the Scales has to be plain to see in forced colors, both dark and light."""
import sys

sys.dont_write_bytecode = True
from chromium import Tab, open_browser, solving

# Reads each line from a picture of the window, and says how it looks. A color is plain to see if its
# contrast with what's beside it is at least 3 to 1.
LOOKS = """async png => {
    const picture = await createImageBitmap(new Blob([Uint8Array.from(atob(png), it => it.charCodeAt())]));
    const pen = new OffscreenCanvas(picture.width, picture.height).getContext("2d");
    pen.drawImage(picture, 0, 0);

    const lightAt = (x, y) => {
        const [r, g, b] = [...pen.getImageData(x * devicePixelRatio, y * devicePixelRatio, 1, 1).data]
            .map(it => it / 255).map(it => it <= 0.04045 ? it / 12.92 : ((it + 0.055) / 1.055) ** 2.4);
        return 0.2126 * r + 0.7152 * g + 0.0722 * b + 0.05;
    };
    const isPlain = (a, b) => Math.max(a / b, b / a) >= 3;
    const faces = [...document.querySelectorAll(".scales .cameo")].map(it => it.getBoundingClientRect());

    const look = path => {
        const [from, to] = [0, path.getTotalLength()]
            .map(at => path.getPointAtLength(at).matrixTransform(path.getScreenCTM()));
        const length = Math.hypot(to.x - from.x, to.y - from.y);
        const [dx, dy] = [(to.x - from.x) / length, (to.y - from.y) / length];

        // A line is at the middle, a band reaches 4 pixels to its side, and the background is at 8.
        const line = [], band = [];
        for (let along = 2; along < length - 6; along++) {
            const [x, y] = [from.x + dx * along, from.y + dy * along];
            if (faces.some(it => x > it.left - 2 && x < it.right + 2 && y > it.top - 2 && y < it.bottom + 2)) continue;
            const [middle, side, background] = [0, 4, 8].map(off => lightAt(x - dy * off, y + dx * off));
            line.push(isPlain(middle, side));
            band.push(isPlain(side, background));
        }

        const share = line.filter(it => it).length / line.length;
        const stroke = share == 1 ? "solid" : 0.4 < share && share < 0.8 ? "dashed" : "no line";
        return band.every(it => it) ? `${stroke} on a band` : stroke;
    };

    return Object.fromEntries([...document.querySelectorAll(".legend li, [data-pair]")]
        .map(it => [it.dataset.pair ?? it.textContent, look(it.querySelector("path"))]));
}"""

KEY = {"on paper": "solid", "uncovered": "dashed", "registered": "no line on a band"}


def expect_looks(tab, colors, wanted):
    looks = tab.run(LOOKS, tab.send("Page.captureScreenshot")["data"])
    wrong = {line: looks[line] for line, look in {**KEY, **wanted}.items() if looks[line] != look}
    assert not wrong, f"in {colors} forced colors: {wrong}"


def one_bond_registered(tab, colors):
    tab.open_game(1, [
        {"ask": ["goose", {"habit": "appetite"}]},
        {"challenge": {"who": "goose", "topic": "appetite", "suspect": "bryony"}},
        {"stamp": {"witch": "bryony", "animal": "goose"}},
    ])
    tab.press("Scales")
    expect_looks(tab, colors, {
        "Hester & Winifred": "solid", "Bryony & Tansy": "solid", "Bryony & Winifred": "dashed on a band",
    })


def every_line_as_its_pairing_says(tab, colors):
    """Day 6 has circles of one, two and four tickets, whose lines are seen registered and not."""
    tab.open_game(6, [])
    tab.open_game(6, solving(tab.tickets()))
    tab.press("Scales")
    for preset in ["As on paper", "Let the swaps stand"]:
        tab.run("""preset => document.querySelectorAll(`[aria-label^="${preset}"]`)
            .forEach(it => it.click())""", preset)
        tab.settle()
        pairings = tab.run("""() => [...document.querySelectorAll(".option")]
            .map(it => [it.ariaLabel, it.textContent])""")
        assert len(pairings) == 13 and sum("Registered" in words for _, words in pairings) == 6
        expect_looks(tab, colors, {
            pair: ("solid" if "On paper" in words else "dashed")
                + (" on a band" if "Registered" in words else "")
            for pair, words in pairings
        })


with open_browser() as browser:
    for colors in ["dark", "light"]:
        tab = Tab(browser, 1024, 1400, pixel_ratio=2)
        tab.send("Emulation.setEmulatedMedia", features=[
            {"name": "forced-colors", "value": "active"},
            {"name": "prefers-color-scheme", "value": colors},
        ])
        every_line_as_its_pairing_says(tab, colors)
        one_bond_registered(tab, colors)
