#!/usr/bin/env python3
"""Runs the built collector with a log that's slow, paused or failed."""
import os
import pty
import resource
import socket
import termios
import time

from harness import (
    Collector, File, Reader, announcement, records, run_tests, standalone, wait_until)


def terminal():
    return pty.openpty()


def local_socket():
    return [end.detach() for end in socket.socketpair()]


def collector_logging_to(kind):
    return Collector("--reorder-window", "1s", output=File("wb"), log=Reader(kind))


def test_a_terminal_at_115200_baud_costs_no_reading_of_a_thousand_streams():
    domains = range(1, 1001)
    messages = [announcement(0, domain) for domain in domains]
    messages += [records(sequence, 1, domain) for sequence in range(1, 6) for domain in domains]
    with collector_logging_to(terminal) as collector:
        collector.log.rate = 11_520
        collector.logger.send(*messages, per_second=1000)
        collector.log.rate = None
        time.sleep(1)
        counts = collector.stop()
        assert len(collector.output.readings()) == 5000, counts
        assert (counts["lost"], counts["missing"], counts["reset"]) == (0, 1000, 0)


def restarts(count):
    """A template, and then messages that each write one reading and log one `reset`."""
    return [announcement(count + 1)] + [records(sequence, 1) for sequence in range(count, 0, -1)]


def test_no_kind_of_slow_or_paused_log_costs_a_reading():
    for kind in terminal, os.pipe, local_socket:
        for rate in 0, 2000:
            with collector_logging_to(kind) as collector:
                collector.log.rate = rate
                collector.logger.send(*restarts(1500), per_second=1000)
                wait_until(lambda: collector.output.line_count() == 1500, seconds=3)
                collector.log.rate = None
                assert collector.stop()["lost"] == 0
                assert len(collector.log.logged("reset")) + collector.log.dropped_count() == 1500


def test_a_terminal_that_is_stopped_by_ctrl_s_costs_no_reading():
    with collector_logging_to(terminal) as collector:
        assert termios.tcgetattr(collector.log.source)[0] & termios.IXON
        os.write(collector.log.source, b"\x13")
        collector.logger.send(b"malformed", *restarts(1500), per_second=1000)
        os.write(collector.log.source, b"\x11")
        wait_until(lambda: collector.log.line_count() == 1502, seconds=3)
        assert collector.stop()["readings"] == 1500
        assert len(collector.log.logged("reset")) == 1500
        assert "malformed message" in collector.log.lines()[1]


def test_a_stalled_log_holds_up_no_reading():
    # That's more lines than may wait. The short window gives the datagrams' room back in time.
    with Collector("--reorder-window", "100ms") as collector:
        collector.log.rate = 0
        collector.feed([standalone(sequence) for sequence in range(510_000, 0, -1)])
        collector.log.rate = None
        wait_until(lambda: collector.log.contents().endswith(b'"sequence":1}\n'), seconds=60)
        assert collector.stop()["reset"] == 509_999
        dropped = collector.log.dropped_count()
        assert dropped > 0 and len(collector.log.logged("reset")) + dropped == 509_999


def test_a_log_on_a_full_disk_says_later_how_many_lines_it_dropped():
    with Collector("--reorder-window", "100ms", log=File()) as collector:
        # A limit on the file's size stands in for a full disk. It cuts the first gap's line.
        resource.prlimit(collector.process.pid, resource.RLIMIT_FSIZE, (50, -1))
        collector.logger.send(announcement(0))
        collector.feed([records(sequence, 1) for sequence in range(1, 40, 2)])
        time.sleep(2)
        resource.prlimit(collector.process.pid, resource.RLIMIT_FSIZE, (-1, -1))
        collector.process.terminate()
        assert collector.process.wait() == 0

        # The cut line isn't JSON, so it's taken out before the others are read.
        _, cut, rest = collector.log.contents().split(b"\n", 2)
        collector.log.path.write_bytes(rest)
        assert cut.startswith(b"gap {")
        assert collector.log.dropped_count() == 20 and collector.log.logged("gap") == []
        assert collector.log.logged("counts")[0]["missing"] == 20


def test_a_closed_log_costs_no_reading():
    with Collector() as collector:
        collector.log.close()
        template, *data = restarts(1500)
        collector.logger.send(template)
        collector.feed(data)
        collector.process.terminate()
        assert collector.process.wait(timeout=3) == 0


def test_a_shutdown_gives_a_slow_log_the_last_counts():
    with collector_logging_to(terminal) as collector:
        collector.log.rate = 11_520
        collector.logger.send(*restarts(1500), per_second=1000)
        collector.process.terminate()
        assert collector.process.wait(timeout=8) == 0
        collector.log.rate = None
        assert collector.finish(0)["reset"] == 1500
        lines = collector.log.logged("reset") + collector.log.logged("stream")
        assert collector.log.dropped_count() == 1501 - len(lines) > 0


def test_a_shutdown_gives_up_on_a_paused_log():
    with collector_logging_to(terminal) as collector:
        collector.log.rate = 0
        collector.logger.send(*restarts(500), per_second=1000)
        collector.process.terminate()
        assert collector.process.wait(timeout=8) == 0


run_tests(globals())
