#!/usr/bin/env python3
"""Patrols 100,000 cells with 200 cameras, some of them 4K, while nobody reads the log."""
import subprocess

from harness import (
    camera_entry, command, row, running_patrol, start_cameras, wait_until, write_site,
)

CAMERAS, VIEWS, STEP = 200, 5, 100
CELLS = CAMERAS * VIEWS * STEP


def cells_at(camera, preset):
    """Each view shares half of its cells with the next."""
    first = (camera * VIEWS + preset) * STEP
    return [f"cell{(first + n) % CELLS}" for n in range(2 * STEP)]


entries = {
    f"camera{n}": camera_entry(f"camera{n}", {at: cells_at(n, at) for at in range(VIEWS)})
    for n in range(CAMERAS)
}
write_site({f"cell{n}": "high" for n in range(CELLS)}, entries)

cameras = start_cameras()
stripes = b"P5 3840 2160 255\n" + (bytes([60]) * 120 + bytes([160]) * 120) * 16 * 2160
for n in range(10):
    cameras[f"camera{n}"].picture = stripes

with running_patrol(stdout=subprocess.PIPE):
    wait_until(lambda: "overdue: 0, uncovered: 0." in row("Cells"))
    assert command("hold", "camera50", "--by", "Ann").returncode == 0
    assert row("Cells").endswith("uncovered: 400. Cameras available: 199 of 200.")
