#!/usr/bin/env python3
"""The slow tests of pauses and units still arrive if the worker's script can't be loaded."""
import sys

sys.dont_write_bytecode = True
from support.chromium import Files, open_tab

refused = []


class NoWorker(Files):
    def do_GET(self):
        if "worker" not in self.path:
            return super().do_GET()
        refused.append(self.path)
        self.send_error(404)


ROWS = [{"name": f"Unit {row}", "steps": [0, row, 11], "count": 2} for row in range(1, 9)]
BATCH = {"stet_version": 3, "units": ROWS, "waits": [3] + [0] * 10, "tanks": [0]}

with open_tab(NoWorker) as tab:
    tab.load(1400, 900, batch=BATCH)
    tab.wait_until(lambda: tab.texts("#best-daily") == ["25.1"], "the batch didn't open")
    tab.wait_until(lambda: not tab.texts("p[aria-busy=true]"), "a verdict never arrived")
    assert refused, "the page didn't ask for a worker"
    verdicts = tab.texts("#pause-verdict, #unit-verdict")
    assert verdicts == [
        "No. None of the permitted pauses beats the average gap of 1.91 without one.",
        "Yes. Adding a third Unit 1 raises the best from 25.1 to 26.4 a day. Output: +5%.",
    ], verdicts
