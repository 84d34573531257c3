#!/usr/bin/env python3
"""Runs README.md's first example: the demo's logger, sending to the built collector."""
import subprocess
import sys

from harness import DEMO, PORT, Collector, File, run_tests, wait_until


def test_the_demo_gives_two_readings():
    # The usual port may be taken, so the logger is pointed at this script's own.
    logger = (DEMO / "logger.py").read_text().replace("4739", str(PORT))
    with Collector(output=File()) as collector:
        subprocess.run([sys.executable, "-c", logger], check=True)
        wait_until(lambda: collector.output.line_count() == 2)
        counts = collector.stop()
        values = [reading["values"] for reading in collector.output.readings()]
        assert [(each["gauge"], each["microstrain"], each["temperature_c"]) for each in values] == [
            ("girder-3", 123.45, 4.2), ("pier-1", -8.70, 3.9)]
        log = collector.log.lines()
        assert log[0] == f"listening on 127.0.0.1:{PORT}"
        assert [line.split()[0] for line in log[1:]] == ["stream", "counts"]
        assert collector.log.logged("stream")[0]["readings"] == 2
        assert (counts["datagrams"], counts["readings"]) == (2, 2)


run_tests(globals())
