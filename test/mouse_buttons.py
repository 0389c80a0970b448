#!/usr/bin/env python3
"""Only the left button paints. A page test has no middle button."""
import sys

sys.dont_write_bytecode = True
from support.chromium import open_tab


def shown(tab):
    return tab.each(".cell[aria-pressed=true]", "it.ariaLabel"), tab.texts("#best-daily")


with open_tab() as tab:
    for button in ["right", "middle", "left"]:
        tab.load(1400, 900)
        tab.click(*tab.middle("Paste mixer, step 4"))
        before = shown(tab)
        assert before[1] == ["12.0"], before
        tab.click(*tab.middle("Paste mixer, step 6"), button=button)
        assert (shown(tab) != before) == (button == "left"), (button, shown(tab))
