#!/usr/bin/env python3
"""Runs the built collector with an output that's slow, closed or full, stops it under load, and
starts it again on the same file."""
import json
import resource
import threading
import time

from harness import (
    Collector, File, announcement, message, records, run_tests, set_of, standalone, strain_template,
    strains, template, wait_until)


def test_a_slow_reader_loses_no_readings():
    with Collector() as collector:
        collector.logger.send(announcement())
        for _ in range(3):
            collector.logger.send(records(count=10_000))
        time.sleep(6)  # longer than a server's ordinary prints would wait
        for _ in range(30_000):
            collector.read()
        assert collector.stop()["readings"] == 30_000


def test_a_shutdown_under_load_writes_whole_messages():
    with Collector() as collector:
        collector.logger.send(announcement())
        for _ in range(500):
            collector.logger.send(records(count=10_000))
        collector.read()
        counts = collector.stop()
        assert 1 + len(collector.unread) == counts["readings"]
        assert counts["readings"] == (counts["datagrams"] - 1) * 10_000
        assert counts["lost"] > 0


def test_a_shutdown_waits_for_a_slow_reader():
    with Collector() as collector:
        collector.logger.send(message(strain_template(), strains(*[0] * 10_000)))
        collector.read()
        collector.process.terminate()
        time.sleep(3)  # longer than an ordinary write gets to finish
        counts = collector.finish(0)
        assert 1 + len(collector.unread) == counts["readings"] == 10_000


def test_a_flood_that_gives_no_readings_does_not_block_a_shutdown():
    # These take longer to handle than to send, so there's always another one waiting.
    flood = message(set_of(2, b"".join(template(id, [(2, 1)]) for id in range(256, 5256))))
    with Collector() as collector:
        def keep_sending():
            deadline = time.monotonic() + 10
            while collector.process.poll() is None and time.monotonic() < deadline:
                collector.logger.send(flood)

        flooder = threading.Thread(target=keep_sending)
        flooder.start()
        time.sleep(0.5)
        began = time.monotonic()
        collector.stop()
        flooder.join()
        assert time.monotonic() - began < 5


def test_a_closed_output_is_a_failure():
    with Collector() as collector:
        collector.process.stdout.close()
        collector.logger.send(standalone())
        assert collector.finish(1)["readings"] == 0


def test_holes_close_when_the_output_fails():
    with Collector() as collector:
        collector.logger.send(announcement())  # It takes a number, which no record has.
        collector.logger.send(records())
        collector.read()
        collector.process.stdout.close()
        collector.logger.send(records())
        assert collector.finish(1)["missing"] == 1
        assert len(collector.log.logged("gap")) == 1
        assert collector.log.logged("stream")[0]["readings"] == 1


def add_one_reading(output):
    """Runs the collector for one reading, as with `>> output`, and returns the whole file."""
    output.mode = "ab"
    with Collector(output=output) as collector:
        collector.logger.send(message(strain_template(), strains(7)))
        wait_until(lambda: output.contents().endswith(b"0.07}}\n"))
        written = output.contents()
        assert collector.stop()["readings"] == 1
        return written


def test_a_restart_after_a_full_disk_writes_whole_lines():
    output = File("wb")
    with Collector(output=output) as collector:
        # A limit on the file's size stands in for a full disk.
        resource.prlimit(collector.process.pid, resource.RLIMIT_FSIZE, (300, 300))
        collector.logger.send(message(strain_template(), strains(1, 2)))
        collector.finish(1)
    whole, *cut, added = add_one_reading(output).splitlines()
    assert json.loads(added)["values"] == {"microstrain": 0.07}
    assert json.loads(whole)["values"] == {"microstrain": 0.01} and len(cut) == 1


def test_wherever_a_run_ended_the_next_keeps_its_bytes_and_starts_a_line():
    earlier = b'{"values":{"gauge":"\xc2\xb5"}}\n' * 2
    output = File()
    for size in range(len(earlier) + 1):
        output.path.write_bytes(earlier[:size])
        *kept, added = add_one_reading(output).splitlines()
        assert kept == earlier[:size].splitlines(), f"cut after {size} bytes"
        assert json.loads(added)["values"] == {"microstrain": 0.07}


run_tests(globals())
