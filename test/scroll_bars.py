#!/usr/bin/env python3
"""A blank grid's first paint makes the page long enough to need a scroll bar."""
import sys
import time

sys.dont_write_bytecode = True
from support.chromium import open_tab


def open_blank_grid(tab, width, height):
    tab.load(width, height)
    tab.click(*tab.middle("Start from"))
    tab.click(*tab.middle("Blank grid"))
    time.sleep(0.7)
    assert tab.run("document.documentElement.scrollHeight <= innerHeight"), "it already scrolls"


def expect_paint(tab, steps, forbidden, daily):
    assert tab.run("document.documentElement.clientWidth < innerWidth"), "no scroll bar took room"
    shown = tab.each(".cell[aria-pressed=true]", "it.ariaLabel"), tab.texts(".gap.forbidden"), tab.texts("#best-daily")
    assert shown == ([f"Unit 1, step {step}" for step in steps], forbidden, [daily]), shown


with open_tab() as tab:
    for width, height, step in [(1400, 900, 3), (960, 1300, 7)]:
        for inset in [1, 4]:
            open_blank_grid(tab, width, height)
            [cell] = tab.boxes(f"#cell-0-{step - 1}")
            tab.click(cell["right"] - inset, cell["y"] + cell["height"] / 2, hold=0.2)
            expect_paint(tab, [step], [], "48.0")

    open_blank_grid(tab, 1400, 900)
    start, end = tab.middle("Unit 1, step 3"), tab.middle("Unit 1, step 4")
    tab.mouse("mousePressed", *start, button="left", clickCount=1)
    tab.mouse("mouseMoved", *end, button="left")
    tab.mouse("mouseReleased", *end, button="left", clickCount=1)
    tab.settle()
    expect_paint(tab, [3, 4], ["1"], "24.0")
