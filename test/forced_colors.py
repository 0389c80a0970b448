#!/usr/bin/env python3
"""In high-contrast mode the browser drops backgrounds and shadows. This looks at the pixels."""
import json
import sys

sys.dont_write_bytecode = True
from support.chromium import open_tab

# For each box, its mean color, and the share of it that's plainly unlike the page's background.
MEASURE = """async (png, boxes) => {
  const picture = await createImageBitmap(new Blob([Uint8Array.from(atob(png), it => it.charCodeAt())]))
  const pen = new OffscreenCanvas(picture.width, picture.height).getContext("2d")
  pen.drawImage(picture, 0, 0)
  const paper = pen.getImageData(1, 1, 1, 1).data
  return boxes.map(({ x, y, width, height }) => {
    const { data } = pen.getImageData(...[x, y, width, height].map(Math.round))
    const pixels = Array.from({ length: data.length / 4 }, (_, at) => data.subarray(4 * at, 4 * at + 3))
    const mean = of => pixels.reduce((sum, pixel) => sum + of(pixel), 0) / pixels.length
    return {
      color: [0, 1, 2].map(part => mean(pixel => pixel[part])),
      ink: mean(pixel => pixel.some((value, part) => Math.abs(value - paper[part]) > 80)),
    }
  })
}"""


def measure(tab, *selectors):
    """Gives a list of measures for each selector, all from one picture."""
    tab.run("Promise.allSettled(document.getAnimations().map(it => it.finished))")
    png = tab.send("Page.captureScreenshot")["data"]
    boxes = [tab.boxes(selector) for selector in selectors]
    assert all(boxes), f"one of {selectors} isn't on the page"
    return tab.run(f"Promise.all({json.dumps(boxes)}.map(boxes => ({MEASURE})('{png}', boxes)))")


def expect_unlike(what, ones, others):
    """They differ in how much is drawn, which takes no eye for color."""
    least = min(abs(one["ink"] - other["ink"]) for one in ones for other in others)
    assert least > 0.12, f"{what} look alike"


def expect_drawn(what, measures):
    assert min(it["ink"] for it in measures) > 0.5, f"{what} is blank"


def check_polyester(tab):
    allowed, forbidden, picked, first, second, hits, bars = measure(
        tab,
        ".gap:not(.forbidden)",
        ".gap.forbidden[aria-pressed=false]",
        ".gap.forbidden[aria-pressed=true]",
        ".picture .batch-0 .used:not(.hit)",
        ".picture .batch-1 .used:not(.hit)",
        ".picture .hit",
        ".bar i",
    )
    assert [len(it) for it in [allowed, forbidden, picked, hits, bars]] == [5, 2, 1, 2, 4]
    expect_unlike("forbidden and allowed gaps", forbidden + picked, allowed)
    expect_unlike("the picked gap and the others", picked, forbidden)
    expect_drawn("a cell of the picture", first + second + hits)
    expect_drawn("a bar", bars)
    for hit in hits:
        for used in first + second:
            assert max(abs(a - b) for a, b in zip(hit["color"], used["color"])) > 80, "a clash isn't marked"


with open_tab() as tab:
    for scheme in ["light", "dark"]:
        media = {"forced-colors": "active", "prefers-color-scheme": scheme}
        tab.send("Emulation.setEmulatedMedia", features=[{"name": name, "value": value} for name, value in media.items()])
        tab.load(1400, 900)
        check_polyester(tab)
