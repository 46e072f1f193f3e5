#!/usr/bin/env python3
"""Stalls each kind of system call on the data folder, in a patrol of its own, by using strace.

The simulated disk can't stall a rename or a write to the log, and only imitates the threads.
"""
import concurrent.futures
import contextlib
import os
import pathlib
import shutil
import subprocess
import sys
import time
import traceback

from harness import PROGRAM, camera_entry, start_cameras, write_site

# The calls to stall, the paths that they're limited to, and whether that stops pictures being kept.
STALLS = {
    "write": ("pwrite64", [], True),
    "sync": ("fsync,fdatasync", [], True),
    "folder-sync": ("fsync,fdatasync", ["data/pictures"], True),
    "rename": ("/^rename", [], True),
    "remove": ("/^unlink", [], True),
    "open": ("/^open", [], True),
    "list": ("getdents64", [], False),
    "log": ("write,writev", ["data/log"], False),
}
WARNING = "Pictures can't be kept: "

if not shutil.which("strace") or subprocess.run(["strace", "-o", os.devnull, "true"]).returncode:
    pathlib.Path(os.environ["SKIP_FILE"]).write_text("strace can't be used here")
    sys.exit()

cameras = start_cameras()


def wait_until(condition):
    deadline = time.monotonic() + 50
    while not condition():
        assert time.monotonic() < deadline
        time.sleep(0.5)


def is_traced(process):
    threads = pathlib.Path(f"/proc/{process.pid}/task").glob("*/status")
    with contextlib.suppress(OSError):  # A thread may end meanwhile.
        return not any("TracerPid:\t0\n" in thread.read_text() for thread in threads)


def check(name):
    calls, paths, stops_pictures = STALLS[name]
    home = pathlib.Path(name).resolve()
    (home / "data").mkdir(parents=True)
    peaks = ["north", "south", "east"]
    cells = {f"{peak}{preset}": "extreme" for peak in peaks for preset in [1, 2]}
    entries = {
        peak: camera_entry(f"{name}-{peak}", {1: [f"{peak}1"], 2: [f"{peak}2"]}) for peak in peaks
    }
    write_site(cells, entries, home, settle_seconds=1)
    started = []

    def start(*arguments, stdout=subprocess.DEVNULL):
        started.append(subprocess.Popen(arguments, cwd=home, stdout=stdout, stderr=stdout))
        return started[-1]

    def status():
        answer = subprocess.run([PROGRAM, "status"], cwd=home, capture_output=True, timeout=20)
        return answer.stdout.decode()

    try:
        with open(home / "data/log", "wb") as log:
            patrol = start(PROGRAM, "run", "site.json", stdout=log)
        wait_until(lambda: "overdue: 0," in status())

        limits = [word for path in paths for word in ["-P", home / path]]
        delay = f"inject={calls}:delay_enter=300s"
        stall = start("strace", "-f", "-p", str(patrol.pid), *limits, "-e", calls, "-e", delay)
        wait_until(lambda: stall.poll() is not None or is_traced(patrol))
        if stall.poll() is not None:
            pathlib.Path(os.environ["SKIP_FILE"]).write_text("strace may not attach here")
            return

        # This sets the cells back, which gives the log something to say.
        discard = start(PROGRAM, "discard", "north", "0", "9999")
        start(PROGRAM, "danger", "extreme", "north1")
        time.sleep(5)
        moves = {f"{name}-{peak}": cameras[f"{name}-{peak}"].moves for peak in peaks}
        wait_until(lambda: status() and all(cameras[key].moves > moves[key] + 1 for key in moves))
        assert (WARNING in status()) == stops_pictures

        stall.kill()
        assert discard.wait(30) == 0
        wait_until(lambda: "overdue: 0," in (shown := status()) and WARNING not in shown)
    finally:
        for process in reversed(started):
            process.kill()
            process.wait()


with concurrent.futures.ThreadPoolExecutor(len(STALLS)) as pool:
    results = {name: pool.submit(check, name) for name in STALLS}
failures = [name for name, result in results.items() if result.exception()]
for name in failures:
    traceback.print_exception(results[name].exception())
assert not failures, failures
