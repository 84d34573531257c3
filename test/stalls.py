#!/usr/bin/env python3
"""Runs the built collector with an output whose reader stalls. Only the real system notes when a
datagram arrived."""
import time

from harness import (
    Collector, Logger, Reader, announcement, message, records, run_tests, set_of, template,
    wait_until)


def stalled_collector():
    """Its output isn't read until `catch_up`."""
    return Collector("--reorder-window", "1s", output=Reader(rate=0))


def fill_pipe():
    with Logger("127.0.0.2") as other:
        other.send(announcement(0), records(0, 10_000))


def catch_up(collector, after):
    time.sleep(after)
    collector.output.rate = None


def wait_for_readings(collector, count):
    """Waits for the logger's readings, which are apart from those that filled the pipe."""
    wait_until(lambda: collector.output.line_count() >= 10_000 + count)


def values(collector):
    return [reading["values"] for reading in collector.output.readings()
            if reading["exporter"] == collector.logger.exporter]


def found(collector, word, *members):
    return [tuple(line[member] for member in members) for line in collector.log.logged(word)]


def send_a_copy_behind_a_stall(collector):
    collector.logger.send(announcement(0), records(0, 10))
    fill_pipe()
    collector.logger.send(records(0, 10), records(10, 10))
    catch_up(collector, after=3)
    wait_for_readings(collector, 20)


def test_a_copy_behind_a_stall_is_still_a_copy():
    with stalled_collector() as collector:
        send_a_copy_behind_a_stall(collector)
        assert collector.stop()["duplicate"] == 1 and len(values(collector)) == 20
        assert found(collector, "gap") == found(collector, "reset") == []


def test_a_late_message_behind_a_stall_still_fills_its_hole():
    with stalled_collector() as collector:
        collector.logger.send(announcement(0), records(0, 10), records(20, 10))
        fill_pipe()
        collector.logger.send(records(10, 10), records(40, 10))
        catch_up(collector, after=3)
        time.sleep(3)
        assert found(collector, "gap", "first", "count") == [(30, 10)]
        assert collector.stop()["duplicate"] == 0 and len(values(collector)) == 40
        assert len(found(collector, "gap")) == 1 and found(collector, "reset") == []


def test_a_repeated_template_behind_a_stall_still_undoes_no_replacement():
    replacement = message(set_of(2, template(256, [(3, 2)])), sequence=1)
    temperatures = message(set_of(256, bytes([0, 215, 0, 216])), sequence=1)
    with stalled_collector() as collector:
        collector.logger.send(announcement(0), records(0, 1), replacement)
        fill_pipe()
        collector.logger.send(announcement(0), temperatures)
        catch_up(collector, after=3)
        wait_for_readings(collector, 3)
        assert collector.stop()["duplicate"] == 1
        assert values(collector) == [
            {"microstrain": 1}, {"temperature_c": 21.5}, {"temperature_c": 21.6}]
        assert found(collector, "gap") == found(collector, "reset") == []


def test_the_window_still_passes_after_a_stall():
    with stalled_collector() as collector:
        send_a_copy_behind_a_stall(collector)
        time.sleep(3)
        collector.logger.send(records(0, 10))
        wait_for_readings(collector, 30)
        assert collector.stop()["duplicate"] == 1 and len(values(collector)) == 30
        assert found(collector, "reset", "expected", "sequence") == [(20, 0)]


run_tests(globals())
