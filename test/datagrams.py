#!/usr/bin/env python3
"""Sends the built collector what a simulated network can't: datagrams between real addresses, an
empty one, and the largest ones."""
import socket
import struct

from harness import (
    PORT, Collector, announcement, message, run_tests, set_of, standalone, strain_template, strains,
    template)

MAX_SET_BODY = 65507 - 16 - 4  # the largest IPv4 datagram, less the message and set headers


def test_receiving_addresses_are_separate_sessions():
    with Collector(host="0.0.0.0") as collector:
        collector.logger.send(announcement(), to="127.0.0.2")
        collector.logger.send(message(strains(1)), to="127.0.0.1")
        collector.logger.send(message(strains(2)), to="127.0.0.2")
        reading = collector.read()
        assert reading["collector"] == f"127.0.0.2:{PORT}"
        assert reading["exporter"] == collector.logger.exporter
        assert reading["values"] == {"microstrain": 0.02}
        assert collector.stop()["no_template"] == 1


def send_from_nowhere(raw_socket, payload):
    """Sends a datagram to [::1] whose source is [::]:0."""
    addresses = bytes(16) + socket.inet_pton(socket.AF_INET6, "::1")
    size = 8 + len(payload)
    head = struct.pack(">HHH", 0, PORT, size)
    summed = addresses + struct.pack(">II", size, socket.IPPROTO_UDP) + head + payload
    checksum = 0xffff - int.from_bytes(summed + bytes(len(summed) % 2), "big") % 0xffff
    ip_header = struct.pack(">IHBB", 6 << 28, size, socket.IPPROTO_UDP, 64) + addresses
    raw_socket.sendto(ip_header + head + struct.pack(">H", checksum) + payload, ("::1", 0))


def test_a_sender_whose_address_is_all_zeros():
    try:
        raw_socket = socket.socket(socket.AF_INET6, socket.SOCK_RAW, socket.IPPROTO_RAW)
        raw_socket.bind(("::1", 0))
    except OSError as error:
        # src/udp.tests has the same sender, on a simulated network.
        print(f"skipped, as forging a sender takes IPv6 and a raw socket: {error}")
        return
    with raw_socket, Collector(host="[::1]") as collector:
        send_from_nowhere(raw_socket, standalone())
        assert collector.read()["exporter"] == "[::]:0"
        assert collector.stop()["readings"] == 1


def test_an_empty_datagram_is_only_counted():
    with Collector() as collector:
        collector.logger.send(b"")
        collector.logger.send(standalone())
        collector.read()
        assert collector.stop()["malformed"] == 1


def test_the_largest_messages():
    with Collector() as collector:
        collector.logger.send(message(strain_template(width=1)))
        collector.logger.send(message(strains(*(i % 100 for i in range(MAX_SET_BODY)), width=1)))
        for i in range(MAX_SET_BODY):
            assert collector.read()["values"] == {"microstrain": i % 100 / 100}

        width = (MAX_SET_BODY - 4) // 8
        collector.logger.send(message(set_of(2, template(256, [(2, 1)] * width))))
        collector.logger.send(message(*[set_of(256, b"")] * (MAX_SET_BODY // 4)))
        collector.logger.send(message(set_of(256, b"\x01" * width * 8)))
        for _ in range(8):
            assert len(collector.read()["values"]) == width

        size = MAX_SET_BODY - 3
        collector.logger.send(message(set_of(2, template(256, [(1, 65535)]))))
        collector.logger.send(message(set_of(256, struct.pack(">BH", 255, size) + b"g" * size)))
        assert collector.read()["values"] == {"gauge": "g" * size}
        collector.stop()
        assert collector.unread == []


run_tests(globals())
