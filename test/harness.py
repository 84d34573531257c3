"""What the scripts share: building messages, sending them, running the built collector, and reading
what it wrote."""
import itertools
import json
import os
import pathlib
import re
import select
import signal
import socket
import struct
import subprocess
import sys
import tempfile
import threading
import time

PORT = int(os.environ["PORT"])
DEMO = pathlib.Path(__file__).resolve().parent.parent / "demo"
EXPORT_TIME = 1_799_227_800  # 2027-01-06T09:30:00Z
numbers = itertools.count()


def set_of(set_id, body):
    return struct.pack(">HH", set_id, 4 + len(body)) + body


def template(template_id, fields):
    """A template record. Each field is an id in the demo's fields file, and a length."""
    specifiers = b"".join(struct.pack(">HHI", 0x8000 + id, size, 32473) for id, size in fields)
    return struct.pack(">HH", template_id, len(fields)) + specifiers


def strain_template(width=4):
    """A set that announces template 256 as one microstrain."""
    return set_of(2, template(256, [(2, width)]))


def strains(*hundredths, width=4):
    """A data set for that template."""
    return set_of(256, b"".join(value.to_bytes(width, "big") for value in hundredths))


def message(*sets, domain=1, sequence=None):
    """Unless it's given one, each message has a number of its own, so that it's never a copy."""
    body = b"".join(sets)
    sequence = next(numbers) if sequence is None else sequence
    return struct.pack(">HHIII", 10, 16 + len(body), EXPORT_TIME, sequence, domain) + body


def announcement(sequence=None, domain=1):
    """A message that only announces the strain template."""
    return message(strain_template(), domain=domain, sequence=sequence)


def records(sequence=None, count=1, domain=1):
    """A message of records that are each 1 microstrain."""
    return message(strains(*[100] * count), domain=domain, sequence=sequence)


def standalone(sequence=None, domain=1):
    """A message that has both the template and one record, so it needs no other."""
    return message(strain_template(), strains(100), domain=domain, sequence=sequence)


def wait_until(condition, seconds=20):
    deadline = time.monotonic() + seconds
    while not condition():
        assert time.monotonic() < deadline, "what was waited for didn't happen"
        time.sleep(0.005)


def is_listening():
    """Asks the system, since trying the port would take it or send the collector a datagram."""
    tables = [path.read_text() for path in pathlib.Path("/proc/net").glob("udp*")]
    return any(f":{PORT:04X} " in table for table in tables)


class Logger:
    """Sends to the collector from a port of its own."""

    def __init__(self, address="127.0.0.1"):
        self.socket = socket.socket(socket.AF_INET, socket.SOCK_DGRAM)
        self.socket.bind((address, 0))
        self.exporter = f"{address}:{self.socket.getsockname()[1]}"

    def send(self, *datagrams, to="127.0.0.1", per_second=None):
        """Never waits for the collector. A rate is kept to by pausing after every ten."""
        for sent, datagram in enumerate(datagrams, 1):
            self.socket.sendto(datagram, (to, PORT))
            if per_second and sent % 10 == 0:
                time.sleep(10 / per_second)

    def __enter__(self):
        return self

    def __exit__(self, *_):
        self.socket.close()


class Sink:
    """Somewhere for the collector's output or its log to go, or both. `open` returns a descriptor
    for the collector, and `contents` the bytes that it has written."""

    def lines(self):
        return self.contents().decode().splitlines()

    def line_count(self):
        return self.contents().count(b"\n")

    def readings(self):
        return [json.loads(line) for line in self.lines()]

    def logged(self, word):
        """The JSON of each log line that begins with this word."""
        lines = self.lines()
        return [json.loads(line[len(word):]) for line in lines if line.startswith(word + " {")]

    def dropped_count(self):
        """How many lines the log says that it dropped."""
        notices = (re.match(r"\((\d+) lines weren't written", line) for line in self.lines())
        return sum(int(notice[1]) for notice in notices if notice)

    def wait_for_end(self):
        pass

    def close(self):
        pass


class File(Sink):
    """A file that's opened as by `>>`, or with the mode "wb" as by `>`. Use one if every line of a
    long log is needed. On a busy machine, a pipe's reader may take longer than a shutdown waits."""

    def __init__(self, mode="ab"):
        self.mode = mode
        descriptor, name = tempfile.mkstemp(dir=".")
        os.close(descriptor)
        self.path = pathlib.Path(name)

    def open(self):
        with self.path.open(self.mode) as opened:
            return os.dup(opened.fileno())

    def contents(self):
        return self.path.read_bytes()


class Reader(Sink):
    """Reads a pipe, or whatever else `kind` returns the two ends of, in the background. It takes
    `rate` bytes a second, which is 0 for a pause and None for full speed."""

    def __init__(self, kind=os.pipe, rate=None):
        self.source, self.far_end = kind()
        self.rate = rate
        self.received = bytearray()
        self.is_closed = False
        self.thread = threading.Thread(target=self.read, daemon=True)
        self.thread.start()

    def open(self):
        return self.far_end

    def contents(self):
        return self.received

    def read(self):
        while not self.is_closed:
            is_ready = select.select([self.source], [], [], 0.01)[0]
            rate = self.rate
            if rate == 0:
                time.sleep(0.01)
            elif is_ready:
                try:
                    chunk = os.read(self.source, rate // 20 if rate else 1 << 16)
                except OSError:  # That's how a terminal ends.
                    return
                if not chunk:
                    return
                self.received += chunk
                if rate:
                    time.sleep(len(chunk) / rate)

    def wait_for_end(self):
        self.thread.join()

    def close(self):
        if not self.is_closed:
            self.is_closed = True
            self.thread.join()
            os.close(self.source)


class Collector:
    """Runs the built program. Unless it's given a Sink for its output, that's a pipe which is only
    read by `read`, `feed` and `finish`. Without `has_log`, it starts as with `2>&-`."""

    def __init__(self, *options, host="127.0.0.1", output=None, log=None, has_log=True):
        self.output, self.log, self.has_log = output, log or Reader(), has_log
        self.descriptors = {sink: sink.open() for sink in {self.output, self.log} if sink}
        shell = [] if has_log else ["sh", "-c", 'exec "$0" "$@" 2>&-']
        self.process = subprocess.Popen(
            [*shell, os.environ["PROGRAM"], "--listen", f"{host}:{PORT}",
             "--fields", DEMO / "fields.csv", *options],
            stdout=self.descriptors.get(output, subprocess.PIPE), stderr=self.descriptors[self.log],
            text=True)
        for descriptor in self.descriptors.values():
            os.close(descriptor)
        self.logger = Logger()

    def __enter__(self):
        if self.has_log:
            wait_until(self.log.line_count)
            assert self.log.lines()[0].startswith("listening on")
        else:
            wait_until(is_listening)
        return self

    def __exit__(self, *_):
        self.process.kill()
        self.process.wait()
        for sink in self.descriptors:
            sink.close()

    def read(self):
        return json.loads(self.process.stdout.readline())

    def feed(self, messages, logger=None):
        """Sends messages of one record each, and reads back each hundred so that none is lost."""
        for at in range(0, len(messages), 100):
            batch = messages[at:at + 100]
            (logger or self.logger).send(*batch)
            for _ in batch:
                assert self.process.stdout.readline()

    def finish(self, exit_code):
        """Waits for the end, and returns the last counts. `unread` has the rest of the output."""
        pipe = self.process.stdout
        self.unread = pipe.readlines() if pipe and not pipe.closed else []
        self.process.wait()
        for sink in self.descriptors:
            sink.wait_for_end()
        assert self.process.returncode == exit_code, self.log.lines()[-10:]
        return self.log.logged("counts")[-1]

    def stop(self):
        self.process.terminate()
        return self.finish(0)


def run_tests(names):
    # A reading that never comes would otherwise be waited for without end.
    signal.signal(signal.SIGALRM, lambda *_: sys.exit("timed out"))
    signal.alarm(120)

    for name, test in list(names.items()):
        if name.startswith("test_"):
            began = time.monotonic()
            test()
            print(f"{name}: {time.monotonic() - began:.1f} s")
