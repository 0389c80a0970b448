#!/usr/bin/env python3
"""The overlay's batches take six colors in turn. A page test sees only their classes."""
import sys

sys.dont_write_bytecode = True
from support.chromium import open_tab

with open_tab() as tab:
    for scheme in ["light", "dark"]:
        tab.send("Emulation.setEmulatedMedia", features=[{"name": "prefers-color-scheme", "value": scheme}])
        tab.load(1400, 900)
        colors = {}
        for batch, color in tab.each(".booked", "[Number(it.textContent), getComputedStyle(it).backgroundColor]"):
            assert colors.setdefault(batch, color) == color, f"batch {batch} has two colors"
        assert "rgba(0, 0, 0, 0)" not in colors.values(), colors
        assert len({colors[batch] for batch in range(1, 7)}) == 6, colors
        assert colors[7] == colors[13] == colors[1], colors
