#!/usr/bin/env python3
"""Runs the built program, $PROGRAM, over real sockets, with 300 rooms in alarm at once.

A third of the rooms recover, a third are acknowledged, and every call about the rest stalls.
"""
import contextlib
import json
import os
import signal
import subprocess
import threading
import time
from collections import Counter
from http.server import BaseHTTPRequestHandler, ThreadingHTTPServer
from urllib.parse import parse_qs, urlsplit

EACH = int(os.environ.get("ROOMS", "300")) // 3
KINDS = ["stalls", "recovers", "answered"]
ROOMS = [f"{kind} {number}" for kind in KINDS for number in range(EACH)]

lock = threading.Lock()
finished = threading.Event()
calls = {room: {} for room in ROOMS}  # For each room, who was called at each step.
room_of_alarm = {}
canceled = set()
stalled = Counter()


def has_reached_bo(room):
    return "1" in calls[room]


class Services(BaseHTTPRequestHandler):
    protocol_version = "HTTP/1.1"

    def handle(self):
        # The program hangs up on a request that it has canceled.
        with contextlib.suppress(ConnectionError):
            super().handle()

    def reply(self, value):
        body = json.dumps(value).encode()
        self.send_response(200)
        self.send_header("Content-Length", str(len(body)))
        self.end_headers()
        self.wfile.write(body)

    def do_GET(self):
        url = urlsplit(self.path)
        if url.path == "/humidity":
            [room] = parse_qs(url.query)["room"]
            is_safe = room.startswith("recovers") and has_reached_bo(room)
            self.reply({"percent": 50 if is_safe else 71.123456789, "age_seconds": 0})
        else:
            room = room_of_alarm.get(url.path.split("/")[2], "")
            is_answered = room.startswith("answered") and has_reached_bo(room)
            self.reply({"acknowledged_by": "bo" if is_answered else None})

    def do_PUT(self):
        _, _, alarm, _, step = self.path.split("/")
        call = json.loads(self.rfile.read(int(self.headers["Content-Length"])))
        if call["room"].startswith("stalls"):
            with lock:
                stalled[call["room"]] += 1
            finished.wait(120)
            self.close_connection = True
        else:
            room_of_alarm[alarm] = call["room"]
            calls[call["room"]][step] = call["to"]
            self.reply({})

    def do_DELETE(self):
        canceled.add(room_of_alarm[self.path.split("/")[2]])
        self.reply({})

    def log_message(self, *_):
        pass


class Server(ThreadingHTTPServer):
    request_queue_size = 4096


def has_settled(log_path):
    with open(log_path) as log, lock:
        return (
            len(canceled) == EACH
            and log.read().count("acknowledged by") == EACH
            and sum(attempts >= 2 for attempts in stalled.values()) == EACH
        )


server = Server(("127.0.0.1", 0), Services)
threading.Thread(target=server.serve_forever, daemon=True).start()
url = f"http://127.0.0.1:{server.server_port}"

with open("rooms.json", "w") as config:
    rooms = [{"name": room, "low": 45, "high": 55, "call": ["ann", "bo", "cy"]} for room in ROOMS]
    timings = {"poll_seconds": 1, "acknowledge_seconds": 6, "timeout_seconds": 5}
    json.dump({"rooms": rooms, **timings}, config)

with open("log", "w") as log:
    worker = subprocess.Popen(
        [os.environ["PROGRAM"], "rooms.json"],
        env={**os.environ, "SENSOR_URL": url, "PAGER_URL": url},
        stdout=subprocess.PIPE,
        stderr=log,
        text=True,
    )

try:
    deadline = time.monotonic() + 50
    while not has_settled("log"):
        assert worker.poll() is None and time.monotonic() < deadline, open("log").read()[-2000:]
        time.sleep(0.2)

    worker.send_signal(signal.SIGTERM)
    report, _ = worker.communicate(timeout=8)
finally:
    worker.kill()
    finished.set()

assert worker.returncode == 0, worker.returncode
assert report.startswith(f"Open alarms: {2 * EACH}\n"), report
assert report.count('acknowledged by "bo"') == EACH, report
assert report.count("the call to ann isn't confirmed") == EACH, report
assert canceled == {room for room in ROOMS if room.startswith("recovers")}
for room in ROOMS:
    expected = {} if room.startswith("stalls") else {"0": "ann", "1": "bo"}
    assert calls[room] == expected, (room, calls[room])
