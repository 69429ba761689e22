"""Runs the worker on rooms.json against fake services, as README.md shows.

Usage: python3 example/demo.py PROGRAM
"""
import sys
from pathlib import Path

HERE = Path(__file__).resolve().parent
sys.path.append(str(HERE.parent / "test"))

import harness

called = []
events = set()
polls_since_answer = []


class Services(harness.Services):
    def humidity(self, room):
        if room == "paintings":
            return 50 if "di was waited for" in events else 35
        if "bo answered" in events:
            polls_since_answer.append(room)
        return 60 if "di was canceled" in events else 50

    def place_call(self, alarm, step, call):
        called.append(call["to"])

    def acknowledged_by(self, alarm):
        events.add("di was waited for")
        if "bo" not in called:
            return None
        events.add("bo answered")
        return "bo"

    def cancel(self, alarm):
        events.add("di was canceled")


report = harness.report_when(
    lambda: len(polls_since_answer) >= 2,  # The worker has taken the answer in by then.
    program=sys.argv[1],
    config=HERE / "rooms.json",
    url=harness.serve(Services),
    log=sys.stderr,
    seconds=30,
)
print(report, end="")
