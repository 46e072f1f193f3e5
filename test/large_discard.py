#!/usr/bin/env python3
"""Discards most of 100,000 kept pictures, while the patrol goes on answering."""
import os
import subprocess

from harness import PROGRAM, camera_entry, command, plant_pictures, row, running_patrol, write_site

PICTURES = 100_000


def view_of(number):
    """Every tenth picture is south's."""
    camera = "north" if number % 10 else "south"
    return camera, 1, f"{camera}-yard"


cameras = {name: camera_entry(name, {1: [f"{name}-yard"]}) for name in ["north", "south"]}
write_site({"north-yard": "low", "south-yard": "low"}, cameras)
folder = plant_pictures(PICTURES, view_of)

with running_patrol(stdin=subprocess.DEVNULL):
    arguments = [PROGRAM, "discard", "north", "0", "9" * 30]
    discard = subprocess.Popen(arguments, stdout=subprocess.PIPE, text=True)
    has_answered_meanwhile = False
    while discard.poll() is None:
        if "not yet" in row("north-yard") and (folder / f"{PICTURES - 1}.kept").exists():
            has_answered_meanwhile = True

    assert discard.stdout.read() == f"discarded {PICTURES * 9 // 10:,} pictures\n"
    assert discard.returncode == 0 and has_answered_meanwhile
    assert set(os.listdir(folder)) == {f"{number}.kept" for number in range(10, PICTURES + 1, 10)}
    assert "not yet" not in row("south-yard") and command("latest", "north-yard").returncode == 1
