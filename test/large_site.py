#!/usr/bin/env python3
"""Patrols 100,000 cells with 200 cameras, some of them 4K, while nobody reads the log."""
import json
import pathlib
import subprocess

from harness import PORT, command, row, running_patrol, start_cameras, wait_until

CAMERAS, VIEWS, STEP = 200, 5, 100
CELLS = CAMERAS * VIEWS * STEP


def view(camera, preset):
    """Each view shares half of its cells with the next."""
    first = (camera * VIEWS + preset) * STEP
    return {"preset": preset, "cells": [f"cell{(first + n) % CELLS}" for n in range(2 * STEP)]}


site = {
    "cells": {f"cell{n}": "high" for n in range(CELLS)},
    "cameras": {
        f"camera{n}": {
            "url": f"http://127.0.0.1:{PORT}/camera{n}",
            "views": [view(n, preset) for preset in range(VIEWS)],
        }
        for n in range(CAMERAS)
    },
}
pathlib.Path("site.json").write_text(json.dumps(site))

cameras = start_cameras()
stripes = b"P5 3840 2160 255\n" + (bytes([60]) * 120 + bytes([160]) * 120) * 16 * 2160
for n in range(10):
    cameras[f"camera{n}"].picture = stripes

with running_patrol(stdout=subprocess.PIPE):
    wait_until(lambda: "overdue: 0, uncovered: 0." in row("Cells"))
    assert command("hold", "camera50", "--by", "Ann").returncode == 0
    assert row("Cells").endswith("uncovered: 400. Cameras available: 199 of 200.")
