#!/usr/bin/env python3
"""Runs the built collector, for what a simulation can't show: real addresses, the largest
datagrams, a slow or absent reader, a restart on the same file, and a shutdown under load."""
import json
import resource
import socket
import struct
import threading
import time

from harness import (
    PORT, Collector, File, Logger, announcement, message, standalone, records, run_tests,
    set_of, strain_template, strains, template, wait_until)

MAX_SET_BODY = 65507 - 16 - 4  # the largest IPv4 datagram, less the message and set headers


def test_receiving_addresses_are_separate_sessions():
    with Collector(host="0.0.0.0") as collector:
        collector.logger.send(announcement(), to="127.0.0.2")
        collector.logger.send(message(strains(1)), to="127.0.0.1")
        collector.logger.send(message(strains(2)), to="127.0.0.2")
        reading = collector.read()
        assert reading["collector"] == f"127.0.0.2:{PORT}"
        assert reading["exporter"] == collector.logger.exporter
        assert reading["values"] == {"microstrain": 0.02}
        assert collector.stop()["no_template"] == 1


def send_from_nowhere(raw_socket, payload):
    """Sends a datagram to [::1] whose source is [::]:0."""
    addresses = bytes(16) + socket.inet_pton(socket.AF_INET6, "::1")
    size = 8 + len(payload)
    head = struct.pack(">HHH", 0, PORT, size)
    summed = addresses + struct.pack(">II", size, socket.IPPROTO_UDP) + head + payload
    checksum = 0xffff - int.from_bytes(summed + bytes(len(summed) % 2), "big") % 0xffff
    ip_header = struct.pack(">IHBB", 6 << 28, size, socket.IPPROTO_UDP, 64) + addresses
    raw_socket.sendto(ip_header + head + struct.pack(">H", checksum) + payload, ("::1", 0))


def test_a_sender_whose_address_is_all_zeros():
    try:
        raw_socket = socket.socket(socket.AF_INET6, socket.SOCK_RAW, socket.IPPROTO_RAW)
        raw_socket.bind(("::1", 0))
    except OSError as error:
        # src/udp.tests has the same sender, on a simulated network.
        print(f"skipped, as forging a sender takes IPv6 and a raw socket: {error}")
        return
    with raw_socket, Collector(host="[::1]") as collector:
        send_from_nowhere(raw_socket, standalone())
        assert collector.read()["exporter"] == "[::]:0"
        assert collector.stop()["readings"] == 1


def test_an_empty_datagram_is_only_counted():
    with Collector() as collector:
        collector.logger.send(b"")
        collector.logger.send(standalone())
        collector.read()
        assert collector.stop()["malformed"] == 1


def test_the_largest_messages():
    with Collector() as collector:
        collector.logger.send(message(strain_template(width=1)))
        collector.logger.send(message(strains(*(i % 100 for i in range(MAX_SET_BODY)), width=1)))
        for i in range(MAX_SET_BODY):
            assert collector.read()["values"] == {"microstrain": i % 100 / 100}

        width = (MAX_SET_BODY - 4) // 8
        collector.logger.send(message(set_of(2, template(256, [(2, 1)] * width))))
        collector.logger.send(message(*[set_of(256, b"")] * (MAX_SET_BODY // 4)))
        collector.logger.send(message(set_of(256, b"\x01" * width * 8)))
        for _ in range(8):
            assert len(collector.read()["values"]) == width

        size = MAX_SET_BODY - 3
        collector.logger.send(message(set_of(2, template(256, [(1, 65535)]))))
        collector.logger.send(message(set_of(256, struct.pack(">BH", 255, size) + b"g" * size)))
        assert collector.read()["values"] == {"gauge": "g" * size}
        collector.stop()
        assert collector.unread == []


def test_a_flood_of_templates_leaves_the_live_ones_alone():
    with Collector() as collector:
        collector.logger.send(announcement())
        flood = set_of(2, b"".join(template(id, [(2, 1)]) for id in range(256, 5256)))
        for domain in range(2, 12):
            collector.logger.send(message(flood, domain=domain))
            collector.logger.send(announcement())
            collector.logger.send(records())
            assert collector.read()["domain"] == 1
        assert collector.stop()["over_quota"] == 50_001 - (16 << 20) // 544


def test_a_flood_from_many_addresses_stops_at_256_mib():
    # At 512 bytes and 32 for each field, this takes 256 KiB, so 64 fill one address's share.
    wide_template = set_of(2, template(256, [(2, 1)] * 8176))
    with Collector() as collector:
        collector.logger.send(announcement())
        for host in range(2, 19):
            with Logger(f"127.0.0.{host}") as flooder:
                for domain in range(64):
                    flooder.send(message(wide_template, domain=domain))
                    # Waiting for a reading keeps the system's buffer from overflowing.
                    collector.logger.send(records())
                    collector.read()
        counts = collector.stop()
        # There's room for 1,024, less one because of the small template.
        assert counts["lost"] == 0 and counts["over_quota"] == 17 * 64 - 1023


def test_a_slow_reader_loses_no_readings():
    with Collector() as collector:
        collector.logger.send(announcement())
        for _ in range(3):
            collector.logger.send(records(count=10_000))
        time.sleep(6)  # longer than a server's ordinary prints would wait
        for _ in range(30_000):
            collector.read()
        assert collector.stop()["readings"] == 30_000


def test_a_shutdown_under_load_writes_whole_messages():
    with Collector() as collector:
        collector.logger.send(announcement())
        for _ in range(500):
            collector.logger.send(records(count=10_000))
        collector.read()
        counts = collector.stop()
        assert 1 + len(collector.unread) == counts["readings"]
        assert counts["readings"] == (counts["datagrams"] - 1) * 10_000
        assert counts["lost"] > 0


def test_a_shutdown_waits_for_a_slow_reader():
    with Collector() as collector:
        collector.logger.send(message(strain_template(), strains(*[0] * 10_000)))
        collector.read()
        collector.process.terminate()
        time.sleep(3)  # longer than an ordinary write gets to finish
        counts = collector.finish(0)
        assert 1 + len(collector.unread) == counts["readings"] == 10_000


def test_a_flood_that_gives_no_readings_does_not_block_a_shutdown():
    # These take longer to handle than to send, so there's always another one waiting.
    flood = message(set_of(2, b"".join(template(id, [(2, 1)]) for id in range(256, 5256))))
    with Collector() as collector:
        def keep_sending():
            deadline = time.monotonic() + 10
            while collector.process.poll() is None and time.monotonic() < deadline:
                collector.logger.send(flood)

        flooder = threading.Thread(target=keep_sending)
        flooder.start()
        time.sleep(0.5)
        began = time.monotonic()
        collector.stop()
        flooder.join()
        assert time.monotonic() - began < 5


def test_a_closed_output_is_a_failure():
    with Collector() as collector:
        collector.process.stdout.close()
        collector.logger.send(standalone())
        assert collector.finish(1)["readings"] == 0


def test_holes_close_when_the_output_fails():
    with Collector() as collector:
        collector.logger.send(announcement())  # It takes a number, which no record has.
        collector.logger.send(records())
        collector.read()
        collector.process.stdout.close()
        collector.logger.send(records())
        assert collector.finish(1)["missing"] == 1
        assert len(collector.log.logged("gap")) == 1
        assert collector.log.logged("stream")[0]["readings"] == 1


def test_a_thousand_streams_for_a_whole_window_lose_no_gap():
    # This is ten seconds at 5,000 a second, and each datagram but a stream's first opens a hole.
    messages = [standalone(2 * turn, domain) for turn in range(50) for domain in range(1000)]
    with Collector("--reorder-window", "1m", log=File()) as collector:
        collector.feed(messages)
        counts = collector.stop()
        assert counts["untracked"] == 0 and counts["missing"] == 49_000
        assert [(gap["domain"], gap["first"]) for gap in collector.log.logged("gap")] == [
            (domain, first) for domain in range(1000) for first in range(1, 98, 2)]
        assert len(collector.log.logged("stream")) == 1000


def test_one_address_leaves_room_for_another():
    # It fills its share of streams, and then of datagrams, with each of which it splits one hole.
    messages = [standalone(0, domain) for domain in range(5001)]
    messages += [standalone(1_000_000)] + [standalone(2 * turn) for turn in range(95_001, 0, -1)]
    with Collector("--reorder-window", "1m", log=File()) as collector, Logger("127.0.0.2") as other:
        collector.feed(messages)
        collector.feed([standalone(0), standalone(5)], other)
        assert collector.stop()["untracked"] == 3
        gaps = collector.log.logged("gap")
        assert len(gaps) == 95_001 and (gaps[-1]["first"], gaps[-1]["count"]) == (1, 4)


def test_template_messages_have_a_room_of_their_own():
    # Each takes a place, as does their one template, so the last two find the share full.
    with Collector("--reorder-window", "1m") as collector:
        for sequence in range(100_001):
            collector.logger.send(announcement(sequence))
            if sequence % 100 == 0:
                collector.feed([standalone(sequence // 100)])
        counts = collector.stop()
        assert (counts["lost"], counts["untracked"], counts["readings"]) == (0, 2, 1001)


def test_merged_ports_take_the_room_of_one_stream():
    # That's more ports than an address has room for streams. The system picks them, and may repeat.
    ports, sent = set(), 0
    with Collector("--merge-ports") as collector:
        while len(ports) < 6000:
            with Logger() as logger:
                logger.send(standalone(sent))
            assert collector.read()["exporter"] == logger.exporter
            ports.add(logger.exporter)
            sent += 1
        assert collector.stop()["untracked"] == 0
        assert collector.log.logged("stream") == [{
            "exporter": "127.0.0.1", "collector": f"127.0.0.1:{PORT}", "domain": 1,
            "readings": sent, "missing": 0, "duplicate": 0, "reset": 0}]


def test_a_stalled_log_holds_up_no_reading():
    # That's more lines than may wait. The short window gives the datagrams' room back in time.
    with Collector("--reorder-window", "100ms") as collector:
        collector.log.rate = 0
        collector.feed([standalone(sequence) for sequence in range(510_000, 0, -1)])
        collector.log.rate = None
        wait_until(lambda: collector.log.contents().endswith(b'"sequence":1}\n'), seconds=60)
        assert collector.stop()["reset"] == 509_999
        dropped = collector.log.dropped_count()
        assert dropped > 0 and len(collector.log.logged("reset")) + dropped == 509_999


def add_one_reading(output):
    """Runs the collector for one reading, as with `>> output`, and returns the whole file."""
    output.mode = "ab"
    with Collector(output=output) as collector:
        collector.logger.send(message(strain_template(), strains(7)))
        wait_until(lambda: output.contents().endswith(b"0.07}}\n"))
        written = output.contents()
        assert collector.stop()["readings"] == 1
        return written


def test_a_restart_after_a_full_disk_writes_whole_lines():
    output = File("wb")
    with Collector(output=output) as collector:
        # A limit on the file's size stands in for a full disk.
        resource.prlimit(collector.process.pid, resource.RLIMIT_FSIZE, (300, 300))
        collector.logger.send(message(strain_template(), strains(1, 2)))
        collector.finish(1)
    whole, *cut, added = add_one_reading(output).splitlines()
    assert json.loads(added)["values"] == {"microstrain": 0.07}
    assert json.loads(whole)["values"] == {"microstrain": 0.01} and len(cut) == 1


def test_wherever_a_run_ended_the_next_keeps_its_bytes_and_starts_a_line():
    earlier = b'{"values":{"gauge":"\xc2\xb5"}}\n' * 2
    output = File()
    for size in range(len(earlier) + 1):
        output.path.write_bytes(earlier[:size])
        *kept, added = add_one_reading(output).splitlines()
        assert kept == earlier[:size].splitlines(), f"cut after {size} bytes"
        assert json.loads(added)["values"] == {"microstrain": 0.07}


run_tests(globals())
