#!/usr/bin/env python3
"""Plays a data logger: sends a template and then two records to a collector on this machine."""
import socket
import struct
import time

VENDOR = 32473  # the enterprise number that RFC 5612 keeps for examples
VARIABLE = 65535
logger = socket.socket(socket.AF_INET, socket.SOCK_DGRAM)


def send(set_id, body):
    header = struct.pack(">HHIII", 10, 20 + len(body), int(time.time()), 0, 1)
    logger.sendto(header + struct.pack(">HH", set_id, 4 + len(body)) + body, ("127.0.0.1", 4739))


def vendor_field(field_id, length):
    return struct.pack(">HHI", 0x8000 | field_id, length, VENDOR)


def record(gauge, strain, temperature):
    taken = struct.pack(">Q", int(time.time() * 1000))
    return taken + bytes([len(gauge)]) + gauge + struct.pack(">ih", strain, temperature)


time_field = struct.pack(">HH", 323, 8)
fields = [time_field, vendor_field(1, VARIABLE), vendor_field(2, 4), vendor_field(3, 2)]
send(2, struct.pack(">HH", 256, len(fields)) + b"".join(fields))
send(256, record(b"girder-3", 12345, 42) + record(b"pier-1", -870, 39))
