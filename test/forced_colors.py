#!/usr/bin/env python3
"""In high-contrast mode the browser drops backgrounds and shadows. This looks at the pixels."""
import json
import sys

sys.dont_write_bytecode = True
from support.chromium import open_tab

# For each box, its mean color, and the share of it that's plainly unlike the page's background.
MEASURE = """async (png, boxes) => {
  const picture = await createImageBitmap(new Blob([Uint8Array.from(atob(png), it => it.charCodeAt())]))
  const pen = new OffscreenCanvas(picture.width, picture.height).getContext("2d")
  pen.drawImage(picture, 0, 0)
  const paper = pen.getImageData(1, 1, 1, 1).data
  return boxes.map(({ x, y, width, height }) => {
    const { data } = pen.getImageData(...[x, y, width || 1, height || 1].map(Math.round))
    const pixels = Array.from({ length: data.length / 4 }, (_, at) => data.subarray(4 * at, 4 * at + 3))
    const mean = of => pixels.reduce((sum, pixel) => sum + of(pixel), 0) / pixels.length
    return {
      color: [0, 1, 2].map(part => mean(pixel => pixel[part])),
      ink: mean(pixel => pixel.some((value, part) => Math.abs(value - paper[part]) > 80)),
    }
  })
}"""


def measure(tab, *selectors):
    """Gives a list of measures for each selector, all from one picture."""
    tab.run("Promise.allSettled(document.getAnimations().map(it => it.finished))")
    png = tab.send("Page.captureScreenshot")["data"]
    boxes = [tab.boxes(selector) for selector in selectors]
    assert all(boxes), f"one of {selectors} isn't on the page"
    return tab.run(f"Promise.all({json.dumps(boxes)}.map(boxes => ({MEASURE})('{png}', boxes)))")


def expect_unlike(what, ones, others):
    """They differ in how much is drawn, which takes no eye for color."""
    least = min(abs(one["ink"] - other["ink"]) for one in ones for other in others)
    assert least > 0.12, f"{what} look alike"


def expect_drawn(what, measures):
    assert min(it["ink"] for it in measures) > 0.5, f"{what} is blank"


def check_polyester(tab):
    allowed, forbidden, picked, first, second, hits, bars = measure(
        tab,
        ".gap:not(.forbidden)",
        ".gap.forbidden[aria-pressed=false]",
        ".gap.forbidden[aria-pressed=true]",
        ".picture .batch-0 .used:not(.hit)",
        ".picture .batch-1 .used:not(.hit)",
        ".picture .hit",
        ".bar i",
    )
    assert [len(it) for it in [allowed, forbidden, picked, hits, bars]] == [5, 2, 1, 2, 4]
    expect_unlike("forbidden and allowed gaps", forbidden + picked, allowed)
    expect_unlike("the picked gap and the others", picked, forbidden)
    expect_drawn("a cell of the picture", first + second + hits)
    expect_drawn("a bar", bars)
    for hit in hits:
        for used in first + second:
            assert max(abs(a - b) for a, b in zip(hit["color"], used["color"])) > 80, "a clash isn't marked"


def check_every_pick(tab):
    """Whichever gap is picked, hovered over and focused, no forbidden one is like an allowed one."""
    forbidden, allowed = [], []
    for label in tab.each(".gap", "it.ariaLabel"):
        tab.click(*tab.middle(label))
        more = measure(tab, ".gap.forbidden", ".gap:not(.forbidden)")
        forbidden, allowed = forbidden + more[0], allowed + more[1]
    expect_unlike("forbidden and allowed gaps, as they're picked,", forbidden, allowed)


def check_fills(tab, scheme):
    """Whatever has no words, and is drawn as a strong fill in the usual colors, is still drawn."""
    fills = "main :is(div, span, i, b, button):not(:has(*))"
    set_colors(tab, scheme, "none")
    [usual] = measure(tab, fills)
    set_colors(tab, scheme, "active")
    [forced] = measure(tab, fills)
    names = tab.each(fills, "!it.textContent && (it.className || it.parentElement.className)")
    blank = {name for name, was, now in zip(names, usual, forced) if name and was["ink"] > 0.5 >= now["ink"]}
    assert not blank, f"these are blank: {sorted(blank)}"


def set_colors(tab, scheme, forced):
    features = [{"name": "prefers-color-scheme", "value": scheme}, {"name": "forced-colors", "value": forced}]
    tab.send("Emulation.setEmulatedMedia", features=features)
    tab.settle()


# A pause that holds a unit, so that the grid has every kind of cell.
HELD = {"units": [{"name": "Pump", "steps": [0, 1, 6]}, {"name": "Still", "steps": [3]}], "waits": [1, 0, 0, 0, 0, 0], "pauses": [0]}

with open_tab() as tab:
    for scheme in ["light", "dark"]:
        set_colors(tab, scheme, "active")
        tab.load(1400, 900)
        check_polyester(tab)
        check_every_pick(tab)
        tab.load(1400, 2400, batch=HELD)
        check_fills(tab, scheme)
