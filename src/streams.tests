import ./wire { session_of }

// Some streams, and the time at which they get their next message.
type Bench { streams: Streams, now: MonotonicTime }

fn Bench.new(limits: Limits = Limits {}) -> Bench {
  Bench { streams: Streams.new(10s, limits), now: Clock.monotonic() }
}

// Returns each event's word, and "copy" or "untracked" if the message is one.
fn Bench.send(edit self, exporter: Str, sequence: u32, readings: Size) -> List<Text> {
  datagram = Fingerprint.of(session_of(exporter), "{sequence} {readings}")
  if @streams.take_copy(datagram, @now) { return ["copy"] }
  followed =
    @streams.follow(datagram, Header { export_time: 0, sequence, domain: 1 }, readings, @now)
  words_of(followed.events) + if followed.is_tracked { [] } else { ["untracked"] }
}

fn Bench.wait(edit self, time: Duration) -> List<Text> {
  @now += time
  words_of(@streams.sweep(@now))
}

fn words_of(events: [Event]) -> List<Text> { events.map(event => copy event.line().cut(' ').0) }

const north = "10.0.0.7:1"

test "only a stream's first message sets its number without writing readings" {
  var bench = Bench.new()
  for sequence in [5, 900, 0] { expect bench.send(north, u32(sequence), 0).is_empty() }
  expect bench.send(north, 7, 1).is_empty()
  expect bench.send(north, 7, 1) == ["copy"]
  expect bench.send(north, 0, 3) == ["gap", "reset"]
  expect bench.streams.totals().map(event => event.kind)
    == [:stream(Totals { readings: 4, missing: 2, duplicate: 1, reset: 1 })]
}

test "a stream with no room is untracked, and leaves room for other addresses" {
  var bench = Bench.new(Limits { streams: Limit { total: 2, per_address: 1 } })
  expect bench.send(north, 0, 1).is_empty()
  for readings in [0, 1, 1] {
    expect bench.send("10.0.0.7:2", 0, readings) == ["untracked"]
  }

  expect bench.send("10.0.0.8:1", 0, 1).is_empty()
  expect bench.send("10.0.0.9:1", 0, 1) == ["untracked"]
  expect bench.send(north, 0, 1) == ["copy"]
}

test "datagrams with no room cause no gap if they're in order, and hide none if they aren't" {
  var bench = Bench.new(Limits { datagrams: Limit { total: 1, per_address: 1 } })
  expect bench.send(north, 0, 1).is_empty()
  expect bench.send(north, 1, 1) == ["untracked"]
  expect bench.wait(10s).is_empty()
  expect bench.send(north, 2, 1).is_empty()
  expect bench.send(north, 4, 1) == ["untracked"]
  expect bench.wait(10s).is_empty()
  expect bench.send(north, 5, 1).is_empty()
  expect bench.streams.close_holes().map(event => event.kind)
    == [:gap(Gap { first: 3, count: 2, from: 0, to: 0 })]
}
