#!/usr/bin/env python3
"""Checks that the built program, $PROGRAM, keeps calling while nobody reads its log."""
import contextlib
import os
import pty
import socket
import time

import harness

called = []


class Services(harness.Services):
    protocol_version = "HTTP/1.0"  # The other scripts keep their connections open.

    def humidity(self, room):
        return 70

    def place_call(self, alarm, step, call):
        called.append(call["to"])

    def acknowledged_by(self, alarm):
        return "bo" if "bo" in called else None


def is_done():
    return called == ["ann", "bo"]


def socket_pair():
    return [end.detach() for end in socket.socketpair()]


def fill(writer):
    os.set_blocking(writer, False)
    for _ in range(2):  # A terminal makes more room just after it first fills.
        with contextlib.suppress(BlockingIOError):
            while True:
                os.write(writer, b"." * 64)
        time.sleep(0.1)
    os.set_blocking(writer, True)


room = {"name": "paper", "low": 45, "high": 55, "call": ["ann", "bo"]}
config = harness.write_config([room], poll_seconds=0.1, acknowledge_seconds=0.2)
url = harness.serve(Services)

for make_stream in [os.pipe, socket_pair, pty.openpty]:
    print("with a full stream from", make_stream.__name__)
    called.clear()
    reader, writer = make_stream()
    fill(writer)
    report = harness.report_when(
        is_done, config=config, url=url, log=writer, seconds=10, seconds_to_stop=4
    )
    assert report.startswith("Open alarms: 1\n- paper: 70%"), report
