#!/usr/bin/env python3
"""Checks that the built program, $PROGRAM, keeps calling while nobody reads its log."""
import contextlib
import json
import os
import pty
import signal
import socket
import subprocess
import threading
import time
from http.server import BaseHTTPRequestHandler, ThreadingHTTPServer

called = []


class Services(BaseHTTPRequestHandler):
    def reply(self, value):
        # The program hangs up on a request that it has canceled.
        with contextlib.suppress(ConnectionError):
            self.send_response(200)
            self.end_headers()
            self.wfile.write(json.dumps(value).encode())

    def do_GET(self):
        is_poll = self.path.startswith("/humidity")
        answered = "bo" if "bo" in called else None
        self.reply({"percent": 70, "age_seconds": 0} if is_poll else {"acknowledged_by": answered})

    def do_PUT(self):
        called.append(json.loads(self.rfile.read(int(self.headers["Content-Length"])))["to"])
        self.reply({})

    def log_message(self, *_):
        pass


def socket_pair():
    return [end.detach() for end in socket.socketpair()]


def fill(writer):
    os.set_blocking(writer, False)
    for _ in range(2):  # A terminal makes more room just after it first fills.
        with contextlib.suppress(BlockingIOError):
            while True:
                os.write(writer, b"." * 64)
        time.sleep(0.1)
    os.set_blocking(writer, True)


server = ThreadingHTTPServer(("127.0.0.1", 0), Services)
threading.Thread(target=server.serve_forever, daemon=True).start()
url = f"http://127.0.0.1:{server.server_port}"

with open("stuck.json", "w") as config:
    room = {"name": "paper", "low": 45, "high": 55, "call": ["ann", "bo"]}
    json.dump({"rooms": [room], "poll_seconds": 0.1, "acknowledge_seconds": 0.2}, config)

for make_stream in [os.pipe, socket_pair, pty.openpty]:
    called.clear()
    reader, writer = make_stream()
    fill(writer)
    worker = subprocess.Popen(
        [os.environ["PROGRAM"], "stuck.json"],
        env={**os.environ, "SENSOR_URL": url, "PAGER_URL": url},
        stdout=subprocess.PIPE,
        stderr=writer,
        text=True,
    )

    try:
        deadline = time.monotonic() + 10
        while called != ["ann", "bo"]:
            assert time.monotonic() < deadline, (make_stream.__name__, called)
            time.sleep(0.05)

        worker.send_signal(signal.SIGTERM)
        report, _ = worker.communicate(timeout=4)
    finally:
        worker.kill()

    assert worker.returncode == 0, (make_stream.__name__, worker.returncode)
    assert report.startswith("Open alarms: 1\n- paper: 70%"), report
