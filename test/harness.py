"""Runs the built program against the demo's cameras."""
import contextlib
import json
import os
import pathlib
import subprocess
import sys
import threading
import time

DEMO = pathlib.Path(__file__).resolve().parent.parent / "demo"
PROGRAM = os.environ["PROGRAM"]
PORT = int(os.environ["PORT"])

sys.path.append(str(DEMO))
from cameras import Cameras


def start_cameras():
    server = Cameras(PORT)
    threading.Thread(target=server.serve_forever, daemon=True).start()
    return server.cameras


def camera_entry(name, views):
    """Describes one of the demo's cameras. `views` maps each preset to the cells that it covers."""
    return {
        "url": f"http://127.0.0.1:{PORT}/{name}",
        "views": [{"preset": preset, "cells": cells} for preset, cells in views.items()],
    }


def write_site(cells, cameras, folder=".", **tuning):
    site = {"cells": cells, "cameras": cameras, "tuning": tuning}
    pathlib.Path(folder, "site.json").write_text(json.dumps(site))


def write_demo_site():
    demo_site = (DEMO / "site.json").read_text()
    pathlib.Path("site.json").write_text(demo_site.replace("8700", str(PORT)))


def plant_pictures(count, view_of):
    """Keeps pictures 1 to `count` by hand, and returns their folder. Each holds its own number,
    padded to 2,000 bytes. `view_of` gives the camera, the preset and the cell of each."""
    size = 2000
    folder = pathlib.Path("data/pictures")
    folder.mkdir(parents=True)
    now = time.strftime("%Y-%m-%dT%H:%M:%SZ", time.gmtime())
    for number in range(1, count + 1):
        camera, preset, cell = view_of(number)
        label = {"time": now, "camera": camera, "preset": preset, "cells": [cell], "size": size}
        (folder / f"{number}.kept").write_text(f"{json.dumps(label)}\n{number:{size}}")
    return folder


@contextlib.contextmanager
def running_patrol(**streams):
    """Runs the patrol on site.json, and then kills it without warning."""
    process = subprocess.Popen([PROGRAM, "run", "site.json"], **streams)
    try:
        wait_until(lambda: command("status").returncode == 0)
        yield process
    finally:
        process.kill()
        process.wait()


def command(*arguments):
    return subprocess.run([PROGRAM, *arguments], capture_output=True, text=True, timeout=70)


def row(name):
    """Returns the line that status prints for a cell or a camera."""
    return next(line for line in command("status").stdout.splitlines() if line.startswith(name))


def wait_until(condition):
    deadline = time.monotonic() + 90
    while not condition():
        assert time.monotonic() < deadline, command("status").stdout[:2000]
        time.sleep(0.5)
