// src/streams_model.tests and src/repeated_templates_model.tests compare the two kinds with models.
import ./room { Limit }
import ./wire { iana_field, message_of, session_of, template_set, variable, vendor_field }

type Bench { copies: Copies, now: MonotonicTime }

fn Bench.new(limit: Limit = Limit { total: 9, per_address: 9 }) -> Bench {
  copies = Copies.new(10s, Originals.new(limit), Announcements.new(limit))
  Bench { copies, now: Clock.monotonic() }
}

const north = "10.0.0.7:5000"

fn Bench.is_copy(self, bytes: [u8], exporter: Str = north) -> Bool {
  @copies.domain_of_copy(Incoming.of(session_of(exporter), false, bytes, @now)) == 1
}

// Remembers bytes as having written readings, and returns whether there was room.
fn Bench.write(edit self, bytes: [u8], exporter: Str = north) -> Bool {
  datagram = Incoming.of(session_of(exporter), false, bytes, @now)
  @copies.remember(datagram, 1, Layouts(), has_readings: true, @now)
}

type Outcome = taken | withheld | untracked

fn Bench.announce(edit self, fields: [List<u8>], exporter: Str = north) -> Outcome {
  bytes = message_of([template_set(256, fields)])
  if @is_copy(bytes, exporter) { return :withheld }

  datagram = Incoming.of(session_of(exporter), false, bytes, @now)
  announced = message.parse(bytes).layouts()
  if @copies.remember(datagram, 1, announced, has_readings: false, @now) {
    :taken
  } else {
    :untracked
  }
}

fn Bench.wait(edit self, time: Duration) {
  @now += time
  @copies.remove_expired(@now)
}

test "only the same bytes from the same session are a copy, for exactly the window" {
  var bench = Bench.new()
  expect bench.write("a")
  expect not bench.is_copy("b") and not bench.is_copy("a", "10.0.0.7:5001")
  bench.now += 10s - 1ms
  expect bench.is_copy("a")
  bench.now += 1ms
  expect not bench.is_copy("a")
}

test "bytes that are written again get a whole new window" {
  var bench = Bench.new()
  expect bench.write("a")
  bench.now += 10s
  expect bench.write("a")
  bench.wait(10s - 1ms)
  expect bench.is_copy("a")

  bench.wait(1ms)
  expect bench.copies.originals.entries.is_empty() and bench.copies.originals.room.used == 0
}

test "a datagram with no room isn't remembered, and pushes no other out" {
  var bench = Bench.new(Limit { total: 2, per_address: 1 })
  expect bench.write("a") and not bench.write("b", "10.0.0.7:5001")
  bench.now += 1s
  expect bench.write("b", "10.0.0.8:5000")
  expect bench.is_copy("a") and bench.is_copy("b", "10.0.0.8:5000")
  expect bench.copies.originals.entries.size == 2

  bench.wait(9s)
  expect bench.write("b")
}

const strain: List<u8> = vendor_field(2, 4)
const heat: List<u8> = vendor_field(3, 2)

test "a layout differs if any field's enterprise, id, length or place does" {
  other: List<List<u8>> = each(
    [iana_field(2, 4), heat],
    [vendor_field(1, 4), heat],
    [vendor_field(2, variable), heat],
    [heat, strain],
    [strain],
  )
  var bench = Bench.new()
  expect bench.announce([strain, heat]) == :taken and bench.announce(other) == :taken
  expect bench.announce([strain, heat]) == :withheld
}

test "a refresh starts the window again, and a copy doesn't" {
  var bench = Bench.new()
  expect bench.announce([strain]) == :taken
  bench.wait(9s)
  expect bench.announce([strain]) == :taken and bench.announce([heat]) == :taken
  bench.wait(10s - 1ms)
  expect bench.announce([strain]) == :withheld
  bench.now += 1ms
  expect bench.announce([strain]) == :taken
}

test "a replacement with no room still counts, and room comes back after the window" {
  var bench = Bench.new(Limit { total: 4, per_address: 2 })
  for _ in 0..9 { expect bench.announce([strain]) == :taken }
  expect bench.announce([heat]) == :untracked and bench.announce([strain]) == :withheld
  expect bench.announce([strain], "10.0.0.8:1") == :taken
  expect bench.announce([strain], "10.0.0.9:1") == :untracked
  bench.wait(10s)
  expect bench.copies.announcements.room.used == 0
}
