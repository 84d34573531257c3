#!/usr/bin/env python3
"""Runs the built collector with a log that's slow, paused or failed."""
import json
import os
import pty
import tempfile
import threading
import time

from harness import PORT, Collector, announcement, records, run_tests, wait_until


def terminal():
    return pty.openpty()


class CollectorWithSlowLog(Collector):
    """Its log is read at `rate` bytes a second, which is 0 for a pause and None for full speed."""

    def __init__(self, kind):
        self.source, sink = kind()
        self.rate = None
        self.received = bytearray()
        self.output = tempfile.TemporaryFile(dir=".")
        super().__init__(output=self.output, log=sink, options=["--reorder-window", "1s"])
        os.close(sink)

    def __enter__(self):
        self.log_reader = threading.Thread(target=self.read_log, daemon=True)
        self.log_reader.start()
        wait_until(lambda: self.received.endswith(b"\n"))
        return self

    def read_log(self):
        while True:
            rate = self.rate
            if rate != 0:
                try:
                    chunk = os.read(self.source, rate // 20 if rate else 1 << 16)
                except OSError:  # That's how a terminal ends.
                    return
                if not chunk:
                    return
                self.received += chunk
            if rate is not None:
                time.sleep(0.05)

    @property
    def log(self):
        return self.received.decode().splitlines()

    def readings(self):
        self.output.seek(0)
        return [json.loads(line) for line in self.output]


def send_steadily(collector, messages):
    """Sends 1,000 a second, and doesn't wait for the collector."""
    for at in range(0, len(messages), 10):
        for datagram in messages[at:at + 10]:
            collector.logger.sendto(datagram, ("127.0.0.1", PORT))
        time.sleep(0.01)


def test_the_owners_case_of_a_slow_terminal():
    domains = range(1, 1001)
    with CollectorWithSlowLog(terminal) as collector:
        collector.rate = 11_520
        send_steadily(collector, [announcement(0, domain) for domain in domains] + [
            records(sequence, 1, domain) for sequence in range(1, 6) for domain in domains])
        collector.rate = None
        time.sleep(1)
        counts = collector.stop()[1]
        assert len(collector.readings()) == 5000, counts
        assert (counts["lost"], counts["missing"], counts["reset"]) == (0, 1000, 0)


run_tests(globals())
