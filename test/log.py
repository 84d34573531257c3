#!/usr/bin/env python3
"""Runs the built collector with a log that's slow, paused or failed."""
import json
import os
import pty
import re
import resource
import socket
import tempfile
import termios
import threading
import time

from harness import (
    PORT, Collector, CollectorWithLogFile, announcement, records, run_tests, wait_until)


def terminal():
    return pty.openpty()


def pipe():
    return os.pipe()


def local_socket():
    return [end.detach() for end in socket.socketpair()]


class CollectorWithSlowLog(Collector):
    """Its log is read at `rate` bytes a second, which is 0 for a pause and None for full speed."""

    def __init__(self, kind, shares_output=False, window="1s"):
        self.source, sink = kind()
        self.rate = None
        self.received = bytearray()
        self.output = tempfile.TemporaryFile(dir=".")
        super().__init__(output=sink if shares_output else self.output, log=sink,
                         options=["--reorder-window", window])
        os.close(sink)

    def __enter__(self):
        self.log_reader = threading.Thread(target=self.read_log, daemon=True)
        self.log_reader.start()
        wait_until(lambda: self.received.endswith(b"\n"))
        return self

    def read_log(self):
        while True:
            rate = self.rate
            if rate == 0:
                time.sleep(0.01)
                continue
            try:
                chunk = os.read(self.source, rate // 20 if rate else 1 << 16)
            except OSError:  # That's how a terminal ends.
                return
            if not chunk:
                return
            self.received += chunk
            if rate:
                time.sleep(len(chunk) / rate)

    @property
    def log(self):
        return self.received.decode().splitlines()

    def readings(self):
        self.output.seek(0)
        return [json.loads(line) for line in self.output]


def send_steadily(collector, messages):
    """Sends 1,000 a second, and doesn't wait for the collector."""
    for at in range(0, len(messages), 10):
        for datagram in messages[at:at + 10]:
            collector.logger.sendto(datagram, ("127.0.0.1", PORT))
        time.sleep(0.01)


def test_the_owners_case_of_a_slow_terminal():
    domains = range(1, 1001)
    with CollectorWithSlowLog(terminal) as collector:
        collector.rate = 11_520
        send_steadily(collector, [announcement(0, domain) for domain in domains] + [
            records(sequence, 1, domain) for sequence in range(1, 6) for domain in domains])
        collector.rate = None
        time.sleep(1)
        counts = collector.stop()[1]
        assert len(collector.readings()) == 5000, counts
        assert (counts["lost"], counts["missing"], counts["reset"]) == (0, 1000, 0)


def restarts(count):
    """A template, and then messages that each write one reading and log one `reset`."""
    return [announcement(count + 1)] + [records(sequence, 1) for sequence in range(count, 0, -1)]


def dropped_count(collector):
    notices = (re.match(r"\((\d+) lines? w\w+n't written", line) for line in collector.log)
    return sum(int(notice[1]) for notice in notices if notice)


def test_no_kind_of_slow_or_paused_log_costs_a_reading():
    for kind in terminal, pipe, local_socket:
        for rate in 0, 2000:
            with CollectorWithSlowLog(kind) as collector:
                collector.rate = rate
                send_steadily(collector, restarts(1500))
                wait_until(lambda: os.pread(collector.output.fileno(), 1 << 20, 0).count(b"\n")
                           == 1500, seconds=3)
                collector.rate = None
                assert collector.stop()[1]["lost"] == 0
                assert len(collector.logged("reset")) + dropped_count(collector) == 1500


def test_a_terminal_that_is_stopped_by_ctrl_s_costs_no_reading():
    with CollectorWithSlowLog(terminal) as collector:
        assert termios.tcgetattr(collector.source)[0] & termios.IXON
        os.write(collector.source, b"\x13")
        send_steadily(collector, [b"malformed"] + restarts(1500))
        os.write(collector.source, b"\x11")
        wait_until(lambda: len(collector.log) == 1502, seconds=3)
        assert collector.stop()[1]["readings"] == 1500
        assert len(collector.logged("reset")) == 1500 and "malformed message" in collector.log[1]


def test_a_log_on_a_full_disk_says_later_how_many_lines_it_dropped():
    with CollectorWithLogFile(["--reorder-window", "100ms"]) as collector:
        # A limit on the file's size stands in for a full disk. It cuts the first gap's line.
        resource.prlimit(collector.process.pid, resource.RLIMIT_FSIZE, (50, -1))
        collector.logger.sendto(announcement(0), ("127.0.0.1", PORT))
        collector.send_all([records(sequence, 1) for sequence in range(1, 40, 2)])
        time.sleep(2)
        resource.prlimit(collector.process.pid, resource.RLIMIT_FSIZE, (-1, -1))
        collector.process.terminate()
        collector.finish_log()
        assert collector.process.returncode == 0 and collector.log.pop(0).startswith("gap {")
        assert dropped_count(collector) == 20 and collector.logged("gap") == []
        assert collector.logged("counts")[0]["missing"] == 20


def test_a_closed_log_costs_no_reading():
    with Collector() as collector:
        collector.may_read_log.clear()
        collector.logger.sendto(b"malformed", ("127.0.0.1", PORT))
        wait_until(lambda: collector.log)
        collector.process.stderr.close()
        template, *data = restarts(1500)
        collector.logger.sendto(template, ("127.0.0.1", PORT))
        collector.send_all(data)
        collector.process.terminate()
        assert collector.process.wait(timeout=3) == 0


def test_a_shutdown_gives_a_slow_log_the_last_counts():
    with CollectorWithSlowLog(terminal) as collector:
        collector.rate = 11_520
        send_steadily(collector, restarts(1500))
        collector.process.terminate()
        assert collector.process.wait(timeout=8) == 0
        collector.rate = None
        assert collector.finish(0)[1]["reset"] == 1500
        lines = collector.logged("reset") + collector.logged("stream")
        assert dropped_count(collector) == 1501 - len(lines) > 0


def test_a_shutdown_gives_up_on_a_paused_log():
    with CollectorWithSlowLog(terminal) as collector:
        collector.rate = 0
        send_steadily(collector, restarts(500))
        collector.process.terminate()
        assert collector.process.wait(timeout=8) == 0


def test_a_log_that_shares_a_slow_output_neither_spoils_nor_crowds_out_a_reading():
    for kind in terminal, pipe:
        with CollectorWithSlowLog(kind, shares_output=True, window="1m") as collector:
            collector.logger.sendto(announcement(9000), ("127.0.0.1", PORT))
            for sent in range(1, 10_001):
                collector.logger.sendto(records(8999 + 2 * sent, 1), ("127.0.0.1", PORT))
                if sent % 200 == 0:
                    wait_until(lambda: collector.received.count(b"\n") > sent)

            # It has room for these readings, but not also for the gaps that their restart logs.
            collector.rate = 350_000
            send_steadily(collector, [records(sequence, 1) for sequence in range(3500)])
            collector.rate = None
            time.sleep(1)
            assert collector.stop()[1]["lost"] == 0
            readings = [json.loads(line) for line in collector.log if line.startswith("{")]
            assert len(readings) == 13_500 and len(collector.logged("gap")) == 10_000


run_tests(globals())
