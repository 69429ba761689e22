#!/usr/bin/env python3
"""Runs the built program, $PROGRAM, over real sockets, with 300 rooms in alarm at once.

A third of the rooms recover, a third are acknowledged, and every call about the rest stalls.
"""
import os
from pathlib import Path

import harness

EACH = int(os.environ.get("ROOMS", "300")) // 3
KINDS = ["stalls", "recovers", "answered"]
ROOMS = [f"{kind} {number}" for kind in KINDS for number in range(EACH)]
LOG = Path("log")

calls = {room: {} for room in ROOMS}  # For each room, who was called at each step.
stalled = {room: [] for room in ROOMS}  # For each room, the calls that got no answer.
room_of_alarm = {}
canceled = set()


def has_reached_bo(room):
    return 1 in calls[room]


class Services(harness.Services):
    def humidity(self, room):
        return 50 if room.startswith("recovers") and has_reached_bo(room) else 71.123456789

    def place_call(self, alarm, step, call):
        if call["room"].startswith("stalls"):
            stalled[call["room"]].append(call)
            raise harness.Stall
        room_of_alarm[alarm] = call["room"]
        calls[call["room"]][step] = call["to"]

    def acknowledged_by(self, alarm):
        room = room_of_alarm.get(alarm, "")
        return "bo" if room.startswith("answered") and has_reached_bo(room) else None

    def cancel(self, alarm):
        canceled.add(room_of_alarm[alarm])


def is_done():
    return (
        len(canceled) == EACH
        and LOG.read_text().count("acknowledged by") == EACH
        and sum(len(attempts) >= 2 for attempts in stalled.values()) == EACH
    )


rooms = [{"name": room, "low": 45, "high": 55, "call": ["ann", "bo", "cy"]} for room in ROOMS]
config = harness.write_config(rooms, poll_seconds=1, acknowledge_seconds=6, timeout_seconds=5)
url = harness.serve(Services)
try:
    report = harness.report_when(is_done, config=config, url=url, log=LOG.open("w"), seconds=50)
except AssertionError as failure:
    raise AssertionError(f"the log ended with:\n{LOG.read_text()[-2000:]}") from failure

assert report.startswith(f"Open alarms: {2 * EACH}\n"), report
assert report.count('acknowledged by "bo"') == EACH, report
assert report.count("the call to ann isn't confirmed") == EACH, report
assert canceled == {room for room in ROOMS if room.startswith("recovers")}
for room in ROOMS:
    expected = {} if room.startswith("stalls") else {0: "ann", 1: "bo"}
    assert calls[room] == expected, (room, calls[room])
