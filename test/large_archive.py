#!/usr/bin/env python3
"""Starts on 100,000 kept pictures, lists them, and then cuts them down to a megabyte."""
import subprocess

from harness import (
    camera_entry, command, plant_pictures, row, running_patrol, wait_until, write_site,
)

PICTURES, CELLS = 100_000, 100


def view_of(number):
    """Only the very first picture shows the last cell."""
    cell = CELLS if number == 1 else number % CELLS
    return "north", cell, f"cell{cell}"


def numbers():
    return [int(line.split("\t")[0]) for line in command("pictures").stdout.splitlines()]


views = {n: [f"cell{n}"] for n in range(CELLS + 1)}
cells = {f"cell{n}": "low" for n in views}
write_site(cells, {"north": camera_entry("north", views)}, keep_megabytes=1)
plant_pictures(PICTURES, view_of)

assert numbers() == list(range(1, PICTURES + 1))
assert int(command("latest", "cell7").stdout) == PICTURES - CELLS + 7

with running_patrol(stdin=subprocess.DEVNULL):
    assert "overdue: 0," in row("Cells")
    wait_until(lambda: numbers() == [1] + list(range(PICTURES - 498, PICTURES + 1)))
    assert int(command("latest", f"cell{CELLS}").stdout) == 1
