#!/usr/bin/env python3
"""Fills the built collector's room for templates, streams and datagrams, at the real limits."""
from harness import (
    PORT, Collector, File, Logger, announcement, message, records, run_tests, set_of, standalone,
    template)


def test_a_flood_of_templates_leaves_the_live_ones_alone():
    with Collector() as collector:
        collector.logger.send(announcement())
        flood = set_of(2, b"".join(template(id, [(2, 1)]) for id in range(256, 5256)))
        for domain in range(2, 12):
            collector.logger.send(message(flood, domain=domain))
            collector.logger.send(announcement())
            collector.logger.send(records())
            assert collector.read()["domain"] == 1
        assert collector.stop()["over_quota"] == 50_001 - (16 << 20) // 544


def test_a_flood_from_many_addresses_stops_at_256_mib():
    # At 512 bytes and 32 for each field, this takes 256 KiB, so 64 fill one address's share.
    wide_template = set_of(2, template(256, [(2, 1)] * 8176))
    with Collector() as collector:
        collector.logger.send(announcement())
        for host in range(2, 19):
            with Logger(f"127.0.0.{host}") as flooder:
                for domain in range(64):
                    flooder.send(message(wide_template, domain=domain))
                    # Waiting for a reading keeps the system's buffer from overflowing.
                    collector.logger.send(records())
                    collector.read()
        counts = collector.stop()
        # There's room for 1,024, less one because of the small template.
        assert counts["lost"] == 0 and counts["over_quota"] == 17 * 64 - 1023


def test_a_thousand_streams_for_a_whole_window_lose_no_gap():
    # This is ten seconds at 5,000 a second, and each datagram but a stream's first opens a hole.
    messages = [standalone(2 * turn, domain) for turn in range(50) for domain in range(1000)]
    with Collector("--reorder-window", "1m", log=File()) as collector:
        collector.feed(messages)
        counts = collector.stop()
        assert counts["untracked"] == 0 and counts["missing"] == 49_000
        assert [(gap["domain"], gap["first"]) for gap in collector.log.logged("gap")] == [
            (domain, first) for domain in range(1000) for first in range(1, 98, 2)]
        assert len(collector.log.logged("stream")) == 1000


def test_one_address_leaves_room_for_another():
    # It fills its share of streams, and then of datagrams, with each of which it splits one hole.
    messages = [standalone(0, domain) for domain in range(5001)]
    messages += [standalone(1_000_000)] + [standalone(2 * turn) for turn in range(95_001, 0, -1)]
    with Collector("--reorder-window", "1m", log=File()) as collector, Logger("127.0.0.2") as other:
        collector.feed(messages)
        collector.feed([standalone(0), standalone(5)], other)
        assert collector.stop()["untracked"] == 3
        gaps = collector.log.logged("gap")
        assert len(gaps) == 95_001 and (gaps[-1]["first"], gaps[-1]["count"]) == (1, 4)


def test_template_messages_have_a_room_of_their_own():
    # Each takes a place, as does their one template, so the last two find the share full.
    with Collector("--reorder-window", "1m") as collector:
        for sequence in range(100_001):
            collector.logger.send(announcement(sequence))
            if sequence % 100 == 0:
                collector.feed([standalone(sequence // 100)])
        counts = collector.stop()
        assert (counts["lost"], counts["untracked"], counts["readings"]) == (0, 2, 1001)


def test_merged_ports_take_the_room_of_one_stream():
    # That's more ports than an address has room for streams. The system picks them, and may repeat.
    ports, sent = set(), 0
    with Collector("--merge-ports") as collector:
        while len(ports) < 6000:
            with Logger() as logger:
                logger.send(standalone(sent))
            assert collector.read()["exporter"] == logger.exporter
            ports.add(logger.exporter)
            sent += 1
        assert collector.stop()["untracked"] == 0
        assert collector.log.logged("stream") == [{
            "exporter": "127.0.0.1", "collector": f"127.0.0.1:{PORT}", "domain": 1,
            "readings": sent, "missing": 0, "duplicate": 0, "reset": 0}]


run_tests(globals())
