import ./event { Totals }
import ./hole { Gap }
import ./originals { Originals }
import ./room { Limit }
import ./wire { session_of }

// A tracker, and the time at which it gets its next message.
type Bench { tracker: Tracker, now: MonotonicTime, merge_ports: Bool = false }

const plenty: Limit = Limit { total: 999, per_address: 999 }

fn Bench.new(
  streams: Limit = plenty,
  datagrams: Limit = plenty,
  silent_after: Duration = 5m,
) -> Bench {
  copies = Copies.new(10s, Originals.new(datagrams))
  Bench { tracker: Tracker.new(copies, Streams.new(silent_after, streams)), now: Clock.monotonic() }
}

// Returns each event's word, and "copy" or "untracked" if the message is one.
fn Bench.send(edit self, exporter: Str, sequence: u32, readings: Size) -> List<Text> {
  bytes = "{sequence} {readings}"
  datagram = Incoming.of(session_of(exporter), @merge_ports, bytes, @now)
  if @tracker.take_copy(datagram, @now) { return ["copy"] }
  header = Header { export_time: 0, sequence, domain: 1 }
  followed = @tracker.follow(datagram, header, Layouts(), readings, @now)
  words_of(followed.events) + if followed.is_tracked { [] } else { ["untracked"] }
}

fn Bench.wait(edit self, time: Duration) -> List<Text> {
  @now += time
  words_of(@tracker.sweep(@now, @now))
}

fn words_of(events: [Event]) -> List<Text> { events.map(event => copy event.line().cut(' ').0) }

const north = "10.0.0.7:1"

test "only a stream's first message sets its number without writing readings" {
  var bench = Bench.new()
  for sequence in [5, 900, 0] { expect bench.send(north, u32(sequence), 0).is_empty() }
  expect bench.send(north, 7, 1).is_empty()
  expect bench.send(north, 7, 1) == ["copy"]
  expect bench.send(north, 0, 3) == ["gap", "reset"]
  expect bench.tracker.totals(bench.now).map(event => event.kind)
    == [:stream(Totals { readings: 4, missing: 2, duplicate: 1, reset: 1 })]
}

test "a stream with no room is untracked, and leaves room for other addresses" {
  var bench = Bench.new(streams: Limit { total: 2, per_address: 1 })
  expect bench.send(north, 0, 1).is_empty()
  for readings in [0, 1, 1] {
    expect bench.send("10.0.0.7:2", 0, readings) == ["untracked"]
  }

  expect bench.send("10.0.0.8:1", 0, 1).is_empty()
  expect bench.send("10.0.0.9:1", 0, 1) == ["untracked"]
  expect bench.send(north, 0, 1) == ["copy"]
}

test "merged ports take one stream's room, and have one set of totals" {
  var bench = Bench.new(streams: Limit { total: 2, per_address: 1 })
  bench.merge_ports = true
  for port in 0..100 {
    expect bench.send("10.0.0.7:{port}", u32(port), 1).is_empty()
  }

  expect bench.send(north, 99, 1) == ["copy"]
  expect bench.tracker.totals(bench.now).map(event => event.kind)
    == [:stream(Totals { readings: 100, duplicate: 1 })]
  expect bench.send("10.0.0.8:1", 0, 1).is_empty()
}

test "datagrams with no room cause no gap if they're in order, and hide none if they aren't" {
  var bench = Bench.new(datagrams: Limit { total: 1, per_address: 1 })
  expect bench.send(north, 0, 1).is_empty()
  expect bench.send(north, 1, 1) == ["untracked"]
  expect bench.wait(10s).is_empty()
  expect bench.send(north, 2, 1).is_empty()
  expect bench.send(north, 4, 1) == ["untracked"]
  expect bench.wait(10s).is_empty()
  expect bench.send(north, 5, 1).is_empty()
  expect bench.tracker.close_holes().map(event => event.kind)
    == [:gap(Gap { first: 3, count: 2, from: 0, to: 0 })]
}

test "a silence is logged once, and only a reading ends it" {
  first_readings = each(0, 1)
  var bench = Bench.new()
  _ = bench.send(north, 0, first_readings)
  expect bench.wait(5m - 1ms).is_empty()
  expect bench.send(north, 0, 0).is_empty()
  expect bench.wait(1ms) == ["silent"]
  expect bench.send(north, 0, 0).is_empty() and bench.wait(1h).is_empty()
  expect bench.send(north, u32(first_readings), 2) == ["resumed"]
  expect bench.wait(5m - 1ms).is_empty() and bench.wait(1ms) == ["silent"]
}

test "a silence that ends between two sweeps is logged, and a copy doesn't put it off" {
  var bench = Bench.new(silent_after: 3s)
  _ = bench.send(north, 0, 1)
  bench.now += 3s
  expect bench.send(north, 0, 1) == ["copy"]
  expect bench.send(north, 1, 1) == ["silent", "resumed"]
}

test "a stream that writes untracked readings isn't silent" {
  var bench = Bench.new(datagrams: Limit { total: 0, per_address: 0 })
  for sequence in [0, 7, 3] {
    expect bench.send(north, u32(sequence), 1) == ["untracked"]
    expect bench.wait(4m).is_empty()
  }
}

test "a silent stream gives its room to a new one from 24 hours after its last datagram" {
  var bench = Bench.new(streams: Limit { total: 1, per_address: 1 })
  _ = bench.send(north, 0, 1)
  expect bench.wait(23h) == ["silent"]
  _ = bench.send(north, 1, 0)
  _ = bench.wait(24h - 1ms)
  expect bench.send("10.0.0.8:1", 0, 1) == ["untracked"]
  expect bench.wait(1ms).is_empty() and bench.tracker.totals(bench.now).is_empty()
  expect bench.send("10.0.0.8:1", 0, 1).is_empty()
  expect bench.wait(24h) == ["silent"]
  expect bench.send(north, 4_000_000_000, 1).is_empty()
}

test "a stream keeps its totals' line until it's silent" {
  var bench = Bench.new(silent_after: 48h)
  _ = bench.send(north, 0, 1)
  expect bench.wait(47h).is_empty() and bench.tracker.totals(bench.now).size == 1
  expect bench.wait(1h) == ["silent"] and bench.tracker.totals(bench.now).is_empty()
}

test "a stream isn't forgotten while a stall keeps its hole open" {
  var bench = Bench.new(streams: Limit { total: 1, per_address: 1 })
  for sequence in [0, 5] { _ = bench.send(north, u32(sequence), 1) }
  stalled_at = bench.now
  bench.now += 25h
  expect words_of(bench.tracker.sweep(stalled_at, bench.now)) == ["silent"]
  expect bench.send("10.0.0.8:1", 0, 1) == ["untracked"]
  expect bench.wait(0s) == ["gap"] and bench.send("10.0.0.8:1", 0, 1).is_empty()
}
