#!/usr/bin/env python3
"""Runs the built collector with an output whose reader stalls. Only the real system notes when a
datagram arrived."""
import json
import socket
import threading
import time

from harness import PORT, Collector, announcement, records, run_tests, wait_until


class StalledCollector(Collector):
    """Its output isn't read until `catch_up`."""

    def __init__(self):
        super().__init__(options=["--reorder-window", "1s"])
        self.lines = []

    def send_datagrams(self, *datagrams):
        for datagram in datagrams:
            self.logger.sendto(datagram, ("127.0.0.1", PORT))

    def fill_pipe(self):
        with socket.socket(socket.AF_INET, socket.SOCK_DGRAM) as other:
            other.bind(("127.0.0.2", 0))
            for datagram in announcement(0), records(0, 10_000):
                other.sendto(datagram, ("127.0.0.1", PORT))

    def catch_up(self, after):
        time.sleep(after)
        self.reader = threading.Thread(target=self.read_output, daemon=True)
        self.reader.start()

    def read_output(self):
        for line in self.process.stdout:
            self.lines.append(line)

    def readings(self):
        return sum(json.loads(line)["exporter"].startswith("127.0.0.1:") for line in self.lines[:])

    def found(self, word, *members):
        return [tuple(line[member] for member in members) for line in self.logged(word)]

    def totals(self):
        """Stops the collector, and returns the logger's readings, and the duplicates."""
        self.process.terminate()
        self.reader.join()
        duplicates = self.finish(0)[1]["duplicate"]
        return self.readings(), duplicates


def send_a_copy_behind_a_stall(collector):
    original = records(0, 10)
    collector.send_datagrams(announcement(0), original)
    collector.fill_pipe()
    collector.send_datagrams(original, records(10, 10))
    collector.catch_up(after=3)
    wait_until(lambda: collector.readings() >= 20)
    return original


def test_a_copy_behind_a_stall_is_still_a_copy():
    with StalledCollector() as collector:
        send_a_copy_behind_a_stall(collector)
        assert collector.totals() == (20, 1)
        assert collector.found("gap") == collector.found("reset") == []


def test_a_late_message_behind_a_stall_still_fills_its_hole():
    with StalledCollector() as collector:
        collector.send_datagrams(announcement(0), records(0, 10), records(20, 10))
        collector.fill_pipe()
        collector.send_datagrams(records(10, 10), records(40, 10))
        collector.catch_up(after=3)
        time.sleep(3)
        assert collector.found("gap", "first", "count") == [(30, 10)]
        assert collector.totals() == (40, 0)
        assert len(collector.found("gap")) == 1 and collector.found("reset") == []


def test_the_window_still_passes_after_a_stall():
    with StalledCollector() as collector:
        original = send_a_copy_behind_a_stall(collector)
        time.sleep(3)
        collector.send_datagrams(original)
        wait_until(lambda: collector.readings() >= 30)
        assert collector.totals() == (30, 1)
        assert collector.found("reset", "expected", "sequence") == [(20, 0)]


run_tests(globals())
