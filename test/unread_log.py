#!/usr/bin/env python3
"""Callers hang up or talk nonsense, while nobody reads the patrol's output or its errors."""
import contextlib
import os
import socket

from harness import command, running_patrol, start_cameras, wait_until, write_demo_site


def full_pipe():
    _, writer = os.pipe()
    os.set_blocking(writer, False)
    with contextlib.suppress(BlockingIOError):
        while True:
            os.write(writer, b"\n")
    os.set_blocking(writer, True)
    return writer


cameras = start_cameras()
write_demo_site()

log = full_pipe()
with running_patrol(stdout=log, stderr=log):
    for request in [b"", b"nonsense\n", b'{"hold": ["north", "Ann"]}\n']:
        with socket.socket(socket.AF_UNIX) as caller:
            caller.connect("patrol.sock")
            caller.sendall(request)

    # This waits out the same handover as the hold whose caller has gone.
    assert command("hold", "north", "--by", "Ann").returncode == 0
    assert command("danger", "extreme", "lake-shore").returncode == 0
    moves = cameras["south"].moves
    wait_until(lambda: cameras["south"].moves > moves)

# A log on a full disk doesn't stop the cameras either.
with open("/dev/full", "wb") as full, running_patrol(stdout=full):
    moves = cameras["south"].moves
    wait_until(lambda: cameras["south"].moves > moves + 1)
