"""Runs the built program against the demo's cameras."""
import contextlib
import os
import pathlib
import subprocess
import sys
import threading
import time

DEMO = pathlib.Path(__file__).resolve().parent.parent / "demo"
PROGRAM = os.environ["PROGRAM"]
PORT = int(os.environ["PORT"])

sys.path.append(str(DEMO))
from cameras import Cameras


def start_cameras():
    server = Cameras(PORT)
    threading.Thread(target=server.serve_forever, daemon=True).start()
    return server.cameras


@contextlib.contextmanager
def running_patrol(**streams):
    """Runs the patrol on site.json, and then kills it without warning."""
    process = subprocess.Popen([PROGRAM, "run", "site.json"], **streams)
    try:
        wait_until(lambda: command("status").returncode == 0)
        yield process
    finally:
        process.kill()
        process.wait()


def command(*arguments):
    return subprocess.run([PROGRAM, *arguments], capture_output=True, text=True, timeout=70)


def row(name):
    """Returns the line that status prints for a cell or a camera."""
    return next(line for line in command("status").stdout.splitlines() if line.startswith(name))


def wait_until(condition):
    deadline = time.monotonic() + 90
    while not condition():
        assert time.monotonic() < deadline, command("status").stdout[:2000]
        time.sleep(0.5)
