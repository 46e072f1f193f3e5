#!/usr/bin/env python3
"""Pretend cameras, at http://127.0.0.1:8700/NAME for any NAME.

To cause trouble, POST to /NAME/fog, /NAME/jam or /NAME/down. To end it, POST to /NAME/ok.
"""
import collections
import http.server
import json
import random
import time

TURN_MS = 1000
HEADER = b"P5 64 64 255\n"
SKY = bytes([220]) * (64 * 24)
RIDGE = HEADER + SKY + random.Random(1).randbytes(64 * 40)
FOG = HEADER + bytes([200]) * (64 * 64)


class Camera:
    def __init__(self):
        self.trouble = "ok"
        self.preset = 0
        self.arrives_ms = 0
        self.moves = 0
        self.picture = RIDGE

    def answer(self, call, body, now_ms):
        """Returns a status code and a body."""
        if call in ("ok", "fog", "jam", "down"):
            self.trouble = call
            return 200, b""
        if self.trouble == "down":
            return 500, b""
        if call == "status":
            rest = {"preset": self.preset, "since_ms": self.arrives_ms}
            resting = rest if now_ms >= self.arrives_ms else None
            return 200, json.dumps({"clock_ms": now_ms, "resting": resting, "held": False}).encode()
        if call == "move":
            return self.move(json.loads(body), now_ms), b""
        if call == "picture":
            return 200, FOG if self.trouble == "fog" else self.picture
        return 404, b""

    def move(self, order, now_ms):
        if now_ms > order["expires_ms"]:
            return 409
        self.moves += 1
        if self.trouble != "jam":
            self.preset, self.arrives_ms = order["preset"], now_ms + TURN_MS
        return 200


class Handler(http.server.BaseHTTPRequestHandler):
    protocol_version = "HTTP/1.1"

    def do_GET(self):
        name, _, call = self.path[1:].partition("/")
        body = self.rfile.read(int(self.headers.get("Content-Length", 0)))
        now_ms = int(time.monotonic() * 1000)
        status, reply = self.server.cameras[name].answer(call, body, now_ms)
        self.send_response(status)
        self.send_header("Content-Length", str(len(reply)))
        if call == "picture":
            self.send_header("Taken-Ms", str(now_ms))
        self.end_headers()
        self.wfile.write(reply)

    do_POST = do_GET

    def handle(self):
        try:
            super().handle()
        except ConnectionError:
            pass  # The patrol was stopped.

    def log_message(self, *_):
        pass


class Cameras(http.server.ThreadingHTTPServer):
    request_queue_size = 1024

    def __init__(self, port):
        super().__init__(("127.0.0.1", port), Handler)
        self.cameras = collections.defaultdict(Camera)


if __name__ == "__main__":
    Cameras(8700).serve_forever()
