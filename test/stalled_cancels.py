#!/usr/bin/env python3
"""Runs the built program, $PROGRAM, on a room that keeps relapsing while every cancellation stalls.

Each spell has two IDs: one that's acknowledged and replaced when its hold lapses, and one that
recovers. Each has to be canceled at once, within README.md's limit on a room's connections.
"""
import contextlib
import json
import os
import select
import signal
import subprocess
import threading
from http.server import BaseHTTPRequestHandler, ThreadingHTTPServer

SPELLS = int(os.environ.get("SPELLS", "100"))
IDS = 2 * SPELLS
MAX_CONNECTIONS = 5

lock = threading.Lock()
all_sent = threading.Event()
alarms = []  # in the order of their first check for an acknowledgment
asked_to_cancel = set()
connections = set()
most_connections = 0


def is_open(connection):
    """Asks the socket, since its thread may not have seen yet that the program hung up."""
    poller = select.poll()
    poller.register(connection, select.POLLRDHUP)
    return not poller.poll(0)


class Services(BaseHTTPRequestHandler):
    protocol_version = "HTTP/1.1"
    disable_nagle_algorithm = True

    def handle(self):
        global most_connections
        with lock:
            connections.add(self.connection)
            if not all_sent.is_set():
                most_connections = max(most_connections, sum(map(is_open, connections)))

        with contextlib.suppress(ConnectionError):
            super().handle()

        with lock:
            connections.remove(self.connection)

    def reply(self, value):
        body = json.dumps(value).encode()
        self.send_response(200)
        self.send_header("Content-Length", str(len(body)))
        self.end_headers()
        self.wfile.write(body)

    def alarm(self):
        return self.path.split("/")[2]

    def do_GET(self):
        if self.path.startswith("/humidity"):
            # A spell ends once just its second ID rings, and the next starts at its cancellation.
            has_ended = len(alarms) % 2 == 0 and len(asked_to_cancel) == len(alarms) - 1
            is_safe = has_ended or len(asked_to_cancel) == IDS
            self.reply({"percent": 50 if is_safe else 70, "age_seconds": 0})
        else:
            if self.alarm() not in alarms:
                alarms.append(self.alarm())
            is_first = alarms.index(self.alarm()) % 2 == 0
            self.reply({"acknowledged_by": "ann" if is_first else None})

    def do_PUT(self):
        self.rfile.read(int(self.headers["Content-Length"]))
        self.reply({})

    def do_DELETE(self):
        asked_to_cancel.add(self.alarm())
        if len(asked_to_cancel) == IDS:
            all_sent.set()
        self.rfile.read()  # This stalls until the program hangs up.
        self.close_connection = True

    def log_message(self, *_):
        pass


class Server(ThreadingHTTPServer):
    request_queue_size = 4096


server = Server(("127.0.0.1", 0), Services)
threading.Thread(target=server.serve_forever, daemon=True).start()
url = f"http://127.0.0.1:{server.server_port}"

with open("stalled.json", "w") as config:
    room = {"name": "paper", "low": 45, "high": 55, "call": ["ann", "bo"], "hold_seconds": 0.01}
    json.dump({"rooms": [room], "poll_seconds": 0.01, "timeout_seconds": 120}, config)

worker = subprocess.Popen(
    [os.environ["PROGRAM"], "stalled.json"],
    env={**os.environ, "SENSOR_URL": url, "PAGER_URL": url},
    stdout=subprocess.PIPE,
    stderr=subprocess.DEVNULL,
    text=True,
)

try:
    assert all_sent.wait(50), len(asked_to_cancel)
    worker.send_signal(signal.SIGTERM)
    report, _ = worker.communicate(timeout=8)
finally:
    worker.kill()

assert most_connections <= MAX_CONNECTIONS, most_connections
assert worker.returncode == 0, worker.returncode
causes = ["earlier calls about paper", "paper recovered, but its calls"]
warnings = [
    f"Warning: {causes[at % 2]} couldn't be canceled (alarm {alarm})"
    for at, alarm in enumerate(alarms)
]
assert report.splitlines() == ["Open alarms: 0", *warnings], report
