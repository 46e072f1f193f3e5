#!/usr/bin/env python3
"""Discards most of 100,000 kept pictures, while the patrol goes on answering."""
import json
import os
import pathlib
import subprocess
import time

from harness import PORT, PROGRAM, command, row, running_patrol

PICTURES, SIZE = 100_000, 2000

site = {
    "cells": {"north-yard": "low", "south-yard": "low"},
    "cameras": {
        name: {
            "url": f"http://127.0.0.1:{PORT}/{name}",
            "views": [{"preset": 1, "cells": [f"{name}-yard"]}],
        }
        for name in ["north", "south"]
    },
}
pathlib.Path("site.json").write_text(json.dumps(site))

# Every tenth picture is south's.
folder = pathlib.Path("data/pictures")
folder.mkdir(parents=True)
now = time.strftime("%Y-%m-%dT%H:%M:%SZ", time.gmtime())
for number in range(1, PICTURES + 1):
    camera = "north" if number % 10 else "south"
    label = {"time": now, "camera": camera, "preset": 1, "cells": [f"{camera}-yard"], "size": SIZE}
    (folder / f"{number}.kept").write_text(f"{json.dumps(label)}\n{number:{SIZE}}")

with running_patrol(stdin=subprocess.DEVNULL):
    arguments = [PROGRAM, "discard", "north", "0", "9" * 30]
    discard = subprocess.Popen(arguments, stdout=subprocess.PIPE, text=True)
    has_answered_meanwhile = False
    while discard.poll() is None:
        if "not yet" in row("north-yard") and (folder / f"{PICTURES - 1}.kept").exists():
            has_answered_meanwhile = True

    assert discard.stdout.read() == f"discarded {PICTURES * 9 // 10:,} pictures\n"
    assert discard.returncode == 0 and has_answered_meanwhile
    assert set(os.listdir(folder)) == {f"{number}.kept" for number in range(10, PICTURES + 1, 10)}
    assert "not yet" not in row("south-yard") and command("latest", "north-yard").returncode == 1
