#!/usr/bin/env python3
"""Takes the demo site through fog, a hold and a crash."""
import subprocess

from harness import command, row, running_patrol, start_cameras, wait_until, write_demo_site

cameras = start_cameras()
write_demo_site()

with running_patrol(stdin=subprocess.DEVNULL):
    wait_until(lambda: "overdue: 1, uncovered: 1." in row("Cells"))
    assert command("hold", "north", "--by", "Ann").stdout == "north is held by Ann\n"
    moves = cameras["north"].moves
    assert row("bald-ridge").endswith("UNCOVERED") and row("pine-saddle").endswith("ok")

    cameras["south"].trouble = "fog"
    wait_until(lambda: row("south").endswith("failed: no clear picture"))
    assert "UNCOVERED" in row("pine-saddle") and row("oak-flats").endswith("ok")

cameras["south"].trouble = "ok"
with running_patrol(stdin=subprocess.DEVNULL):
    wait_until(lambda: row("lake-shore").endswith("ok"))
    assert row("north").endswith("held by Ann") and cameras["north"].moves == moves

    assert command("release", "north", "--by", "Ann").returncode == 0
    wait_until(lambda: row("bald-ridge").endswith("ok") and cameras["north"].moves > moves)
