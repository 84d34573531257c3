#!/usr/bin/env python3
"""Runs the built collector with its readings and its log going to the same place."""
import json
import os
import pty
import time

from harness import Collector, Reader, announcement, records, run_tests, wait_until


def test_a_log_that_shares_a_slow_output_neither_spoils_nor_crowds_out_a_reading():
    for kind in pty.openpty, os.pipe:
        both = Reader(kind)
        with Collector("--reorder-window", "1m", output=both, log=both) as collector:
            collector.logger.send(announcement(9000))
            for sent in range(1, 10_001):
                collector.logger.send(records(8999 + 2 * sent, 1))
                if sent % 200 == 0:
                    wait_until(lambda: both.line_count() > sent)

            # It has room for these readings, but not also for the gaps that their restart logs.
            both.rate = 350_000
            messages = [records(sequence, 1) for sequence in range(3500)]
            collector.logger.send(*messages, per_second=1000)
            both.rate = None
            time.sleep(1)
            assert collector.stop()["lost"] == 0
            readings = [json.loads(line) for line in both.lines() if line.startswith("{")]
            assert len(readings) == 13_500 and len(both.logged("gap")) == 10_000


run_tests(globals())
