"""What the scripts share: fake services on a real socket, and starting and stopping the worker."""
import contextlib
import json
import os
import signal
import subprocess
import threading
import time
from http.server import BaseHTTPRequestHandler, ThreadingHTTPServer
from urllib.parse import parse_qs, urlsplit


class Stall(Exception):
    """Raised by a fake to leave a request unanswered until the worker hangs up."""


class Services(BaseHTTPRequestHandler):
    """Both of the services in README.md. A script overrides the first four methods as it needs."""

    protocol_version = "HTTP/1.1"
    disable_nagle_algorithm = True

    def humidity(self, room):
        return 50

    def place_call(self, alarm, step, call):
        pass

    def acknowledged_by(self, alarm):
        return None

    def cancel(self, alarm):
        pass

    def do_GET(self):
        url = urlsplit(self.path)
        if url.path == "/humidity":
            [room] = parse_qs(url.query)["room"]
            self.reply({"percent": self.humidity(room), "age_seconds": 0})
        else:
            _, _, alarm = self.path.split("/")
            self.reply({"acknowledged_by": self.acknowledged_by(alarm)})

    def do_PUT(self):
        _, _, alarm, _, step = self.path.split("/")
        call = json.loads(self.rfile.read(int(self.headers["Content-Length"])))
        self.place_call(alarm, int(step), call)
        self.reply({})

    def do_DELETE(self):
        _, _, alarm = self.path.split("/")
        self.cancel(alarm)
        self.reply({})

    def reply(self, value):
        body = json.dumps(value).encode()
        self.send_response(200)
        if not self.close_connection:  # Otherwise the body ends when the connection does.
            self.send_header("Content-Length", str(len(body)))
        self.end_headers()
        self.wfile.write(body)

    def handle(self):
        # The worker hangs up on a request that it has canceled.
        with contextlib.suppress(ConnectionError):
            try:
                super().handle()
            except Stall:
                self.rfile.read()

    def log_message(self, *_):
        pass


class Server(ThreadingHTTPServer):
    request_queue_size = 4096


def serve(services):
    """Serves a subclass of Services until the script ends, and returns its URL."""
    server = Server(("127.0.0.1", 0), services)
    threading.Thread(target=server.serve_forever, daemon=True).start()
    return f"http://127.0.0.1:{server.server_port}"


def write_config(rooms, **timings):
    with open("rooms.json", "w") as file:
        json.dump({"rooms": rooms, **timings}, file)
    return "rooms.json"


def report_when(is_done, *, config, url, log, seconds, seconds_to_stop=8, program=None):
    """Runs the worker until is_done(), stops it and returns its report.

    It fails unless that takes less than `seconds`, and the worker then exits with 0.
    """
    worker = subprocess.Popen(
        [program or os.environ["PROGRAM"], config],
        env={**os.environ, "SENSOR_URL": url, "PAGER_URL": url},
        stdout=subprocess.PIPE,
        stderr=log,
        text=True,
    )

    try:
        deadline = time.monotonic() + seconds
        while not is_done():
            assert worker.poll() is None, f"the worker exited early, with {worker.returncode}"
            assert time.monotonic() < deadline, f"still not done after {seconds} seconds"
            time.sleep(0.05)

        worker.send_signal(signal.SIGTERM)
        report, _ = worker.communicate(timeout=seconds_to_stop)
    finally:
        worker.kill()

    assert worker.returncode == 0, f"the worker exited with {worker.returncode}"
    return report
