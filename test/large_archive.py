#!/usr/bin/env python3
"""Starts on 100,000 kept pictures, lists them, and then cuts them down to a megabyte."""
import json
import pathlib
import subprocess
import time

from harness import PORT, command, row, running_patrol, wait_until

PICTURES, CELLS, SIZE = 100_000, 100, 2000

site = {
    "cells": {f"cell{n}": "low" for n in range(CELLS + 1)},
    "cameras": {
        "north": {
            "url": f"http://127.0.0.1:{PORT}/north",
            "views": [{"preset": n, "cells": [f"cell{n}"]} for n in range(CELLS + 1)],
        }
    },
    "tuning": {"keep_megabytes": 1},
}
pathlib.Path("site.json").write_text(json.dumps(site))

# Only the very first picture shows the last cell.
folder = pathlib.Path("data/pictures")
folder.mkdir(parents=True)
now = time.strftime("%Y-%m-%dT%H:%M:%SZ", time.gmtime())
for number in range(1, PICTURES + 1):
    cell = CELLS if number == 1 else number % CELLS
    label = {"time": now, "camera": "north", "preset": cell, "cells": [f"cell{cell}"], "size": SIZE}
    (folder / f"{number}.kept").write_text(f"{json.dumps(label)}\n{number:{SIZE}}")


def numbers():
    return [int(line.split("\t")[0]) for line in command("pictures").stdout.splitlines()]


assert numbers() == list(range(1, PICTURES + 1))
assert int(command("latest", "cell7").stdout) == PICTURES - CELLS + 7

with running_patrol(stdin=subprocess.DEVNULL):
    assert "overdue: 0," in row("Cells")
    wait_until(lambda: numbers() == [1] + list(range(PICTURES - 498, PICTURES + 1)))
    assert int(command("latest", f"cell{CELLS}").stdout) == 1
