"""What the scripts share: building messages, running the built collector, and running tests."""
import itertools
import json
import os
import signal
import socket
import struct
import subprocess
import sys
import tempfile
import threading
import time

PORT = int(os.environ["PORT"])
FIELDS = """enterprise,id,name,type,scale
32473,1,gauge,string,
32473,2,microstrain,signed32,0.01
32473,3,temperature_c,signed16,0.1
"""
FIELDS_PATH = "fields.csv"
numbers = itertools.count()


def set_of(set_id, body):
    return struct.pack(">HH", set_id, 4 + len(body)) + body


def template(template_id, fields):
    specifiers = b"".join(struct.pack(">HHI", 0x8000 + id, size, 32473) for id, size in fields)
    return struct.pack(">HH", template_id, len(fields)) + specifiers


def message(*sets, domain=1, sequence=None):
    """Unless it's given one, each message has a number of its own, so that it's never a copy."""
    body = b"".join(sets)
    sequence = next(numbers) if sequence is None else sequence
    return struct.pack(">HHIII", 10, 16 + len(body), int(time.time()), sequence, domain) + body


def announcement(sequence, domain=1):
    """The tickets' T, which announces template 256 as a 4-byte microstrain."""
    return message(set_of(2, template(256, [(2, 4)])), domain=domain, sequence=sequence)


def records(sequence, count, domain=1):
    """The tickets' D(s, n)."""
    return message(set_of(256, struct.pack(">i", 100) * count), domain=domain, sequence=sequence)


def wait_until(condition, seconds=20):
    deadline = time.monotonic() + seconds
    while not condition():
        assert time.monotonic() < deadline, "what was waited for didn't happen"
        time.sleep(0.005)


class Collector:
    def __init__(self, host="127.0.0.1", output=subprocess.PIPE, log=subprocess.PIPE, options=()):
        self.process = subprocess.Popen(
            [os.environ["PROGRAM"], "--listen", f"{host}:{PORT}", "--fields", FIELDS_PATH,
             *options],
            stdout=output, stderr=log, text=True)
        self.logger = socket.socket(socket.AF_INET, socket.SOCK_DGRAM)

    def __enter__(self):
        assert self.process.stderr.readline().startswith("listening on")
        self.log = []
        self.may_read_log = threading.Event()
        self.may_read_log.set()
        self.log_reader = threading.Thread(target=self.read_log, daemon=True)
        self.log_reader.start()
        return self

    def read_log(self):
        for line in self.process.stderr:
            self.log.append(line)
            self.may_read_log.wait()

    def __exit__(self, *_):
        self.process.kill()
        self.process.wait()

    def send(self, *sets, to="127.0.0.1", domain=1):
        self.logger.sendto(message(*sets, domain=domain), (to, PORT))

    def read(self):
        return json.loads(self.process.stdout.readline())

    def send_all(self, messages, logger=None):
        """Sends messages of one record each, a few at a time so that none is lost."""
        for at in range(0, len(messages), 100):
            batch = messages[at:at + 100]
            for datagram in batch:
                (logger or self.logger).sendto(datagram, ("127.0.0.1", PORT))
            for _ in batch:
                assert self.process.stdout.readline()

    def finish(self, exit_code):
        """Waits for the end, and returns the unread lines and the last counts."""
        pipe = self.process.stdout
        lines = pipe.readlines() if pipe and not pipe.closed else []
        self.finish_log()
        assert self.process.wait() == exit_code, self.log
        return lines, self.logged("counts")[-1]

    def finish_log(self):
        self.log_reader.join()

    def logged(self, word):
        return [json.loads(line[len(word):]) for line in self.log if line.startswith(word + " {")]

    def stop(self):
        self.process.terminate()
        return self.finish(0)


class CollectorWithLogFile(Collector):
    """Runs as with `2>> collector.log`, for a test that needs every line of a long burst. On a busy
    machine, a pipe's reader can take longer than a shutdown waits, and then lines are dropped."""

    def __init__(self, options):
        self.log_file = tempfile.NamedTemporaryFile("r", dir=".")
        with open(self.log_file.name, "a") as appending:
            super().__init__(log=appending, options=options)

    def __enter__(self):
        while not (first_line := self.log_file.readline()):
            time.sleep(0.001)
        assert first_line.startswith("listening on")
        return self

    def finish_log(self):
        self.process.wait()
        with self.log_file:
            self.log = self.log_file.readlines()


def run_tests(names):
    # A reading that never comes would otherwise be waited for without end.
    signal.signal(signal.SIGALRM, lambda *_: sys.exit("timed out"))
    signal.alarm(120)

    with open(FIELDS_PATH, "w") as fields_file:
        fields_file.write(FIELDS)
    for name, test in list(names.items()):
        if name.startswith("test_"):
            began = time.monotonic()
            test()
            print(f"{name}: {time.monotonic() - began:.1f} s")
