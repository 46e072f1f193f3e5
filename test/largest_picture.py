#!/usr/bin/env python3
"""Keeps pictures of 64 MiB in a megabyte of room, through a spell when they can't be written."""
import pathlib
import resource
import subprocess

from harness import (
    PROGRAM, camera_entry, command, row, running_patrol, start_cameras, wait_until, write_site,
)

north = camera_entry("north", {1: ["ridge"]})
write_site({"ridge": "extreme"}, {"north": north}, settle_seconds=1, keep_megabytes=1)

pixels = (bytes([60]) * 256 + bytes([160]) * 256) * 16 * 8191
picture = b"P5 #".ljust((64 << 20) - len(pixels) - 15, b"x") + b"\n8192 8191 255\n" + pixels
assert len(picture) == 64 << 20
start_cameras()["north"].picture = picture


def latest():
    return subprocess.run([PROGRAM, "latest", "ridge"], capture_output=True, check=True).stdout


def is_failing():
    return command("status").stdout.splitlines()[1].startswith("Pictures can't be kept: ")


assert command("pictures").returncode == 1 and not pathlib.Path("data").exists()
with running_patrol(stdin=subprocess.DEVNULL) as patrol:
    wait_until(lambda: command("pictures", "--after", "1").stdout)
    assert latest() == picture
    wait_until(lambda: len(command("pictures").stdout.splitlines()) == 1)

    usual = resource.prlimit(patrol.pid, resource.RLIMIT_FSIZE)
    resource.prlimit(patrol.pid, resource.RLIMIT_FSIZE, (1 << 20, usual[1]))
    wait_until(is_failing)
    assert row("north").endswith("patrolling") and latest() == picture

    resource.prlimit(patrol.pid, resource.RLIMIT_FSIZE, usual)
    wait_until(lambda: not is_failing())
