#!/usr/bin/env python3
"""Runs the built program, $PROGRAM, on a room that keeps relapsing while every cancellation stalls.

Each spell has two IDs: one that's acknowledged and replaced when its hold lapses, and one that
recovers. Each has to be canceled at once, within README.md's limit on a room's connections.
"""
import os
import select
import subprocess
import threading

import harness

SPELLS = int(os.environ.get("SPELLS", "100"))
IDS = 2 * SPELLS
MAX_CONNECTIONS = 5

lock = threading.Lock()
alarms = []  # in the order of their first check for an acknowledgment
asked_to_cancel = set()
connections = set()
most_connections = 0


def is_done():
    return len(asked_to_cancel) == IDS


def is_open(connection):
    """Asks the socket, since its thread may not have seen yet that the program hung up."""
    poller = select.poll()
    poller.register(connection, select.POLLRDHUP)
    return not poller.poll(0)


class Services(harness.Services):
    def handle(self):
        global most_connections
        with lock:
            connections.add(self.connection)
            if not is_done():
                most_connections = max(most_connections, sum(map(is_open, connections)))

        super().handle()
        with lock:
            connections.remove(self.connection)

    def humidity(self, room):
        # A spell ends once just its second ID rings, and the next starts at its cancellation.
        has_ended = len(alarms) % 2 == 0 and len(asked_to_cancel) == len(alarms) - 1
        return 50 if has_ended or is_done() else 70

    def acknowledged_by(self, alarm):
        if alarm not in alarms:
            alarms.append(alarm)
        return "ann" if alarms.index(alarm) % 2 == 0 else None

    def cancel(self, alarm):
        asked_to_cancel.add(alarm)
        raise harness.Stall


room = {"name": "paper", "low": 45, "high": 55, "call": ["ann", "bo"], "hold_seconds": 0.01}
config = harness.write_config([room], poll_seconds=0.01, timeout_seconds=120)
url = harness.serve(Services)
report = harness.report_when(is_done, config=config, url=url, log=subprocess.DEVNULL, seconds=50)

assert most_connections <= MAX_CONNECTIONS, most_connections
causes = ["earlier calls about paper", "paper recovered, but its calls"]
warnings = [
    f"Warning: {causes[at % 2]} couldn't be canceled (alarm {alarm})"
    for at, alarm in enumerate(alarms)
]
assert report.splitlines() == ["Open alarms: 0", *warnings], report
