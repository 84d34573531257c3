#!/usr/bin/env python3
"""Checks that the built collector's log never spoils its readings, when both go to the same place
or there's no standard error at all."""
import json
import os
import pty
import time

from harness import Collector, File, Reader, announcement, records, run_tests, wait_until


def test_a_log_that_shares_a_slow_output_neither_spoils_nor_crowds_out_a_reading():
    for kind in pty.openpty, os.pipe:
        both = Reader(kind)
        with Collector("--reorder-window", "1m", output=both, log=both) as collector:
            collector.logger.send(announcement(9000))
            for sent in range(1, 10_001):
                collector.logger.send(records(8999 + 2 * sent, 1))
                if sent % 200 == 0:
                    wait_until(lambda: both.line_count() > sent)

            # It has room for these readings, but not also for the gaps that their restart logs.
            both.rate = 350_000
            messages = [records(sequence, 1) for sequence in range(3500)]
            collector.logger.send(*messages, per_second=1000)
            both.rate = None
            time.sleep(1)
            assert collector.stop()["lost"] == 0
            readings = [json.loads(line) for line in both.lines() if line.startswith("{")]
            assert len(readings) == 13_500 and len(both.logged("gap")) == 10_000


def send_400_readings_with_199_gaps(logger):
    logger.send(announcement(0))
    for sequence in range(0, 600, 3):
        logger.send(records(sequence, 2))
        time.sleep(0.002)


def test_a_log_that_shares_a_file_leaves_every_line_whole():
    both = File("wb")
    with Collector("--reorder-window", "100ms", output=both, log=both) as collector:
        send_400_readings_with_199_gaps(collector.logger)
        wait_until(lambda: both.contents().count(b'"values"') == 400)
        collector.stop()
        readings = [json.loads(line) for line in both.lines() if line.startswith("{")]
        assert [reading["values"] for reading in readings] == [{"microstrain": 1}] * 400
        assert [len(both.logged(word)) for word in ("gap", "stream", "counts")] == [199, 1, 1]
        assert both.line_count() == 602


def test_no_log_line_reaches_the_output_if_standard_error_starts_closed():
    output = File("wb")
    with Collector("--reorder-window", "100ms", output=output, has_log=False) as collector:
        send_400_readings_with_199_gaps(collector.logger)
        wait_until(lambda: output.line_count() >= 400)
        collector.process.terminate()
        assert collector.process.wait() == 0
        assert [reading["values"] for reading in output.readings()] == [{"microstrain": 1}] * 400


run_tests(globals())
