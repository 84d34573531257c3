import ./wire { session_of }

const plenty: Limit = Limit { total: 9, per_address: 9 }

fn sent(bytes: Str, exporter: Str = "10.0.0.7:5000") -> Fingerprint {
  Fingerprint.of(Origin.of(session_of(exporter), merge_ports: false), bytes)
}

fn at(time: MonotonicTime) -> Original { Original { domain: 1, written_at: time } }

test "only the same bytes from the same session are a copy, for exactly the window" {
  start = Clock.monotonic()
  var copies = Copies.new(10s, plenty)
  expect copies.remember(sent("a"), at(start))
  expect copies.original_of(sent("b"), start) is none
  expect copies.original_of(sent("a", "10.0.0.7:5001"), start) is none
  expect copies.original_of(sent("a"), start + 10s - 1ms) == at(start)
  expect copies.original_of(sent("a"), start + 10s) is none
}

test "bytes that are written again get a whole new window" {
  start = Clock.monotonic()
  var copies = Copies.new(10s, plenty)
  expect copies.remember(sent("a"), at(start))
  expect copies.remember(sent("a"), at(start + 10s))
  copies.remove_expired(start + 19s)
  expect copies.original_of(sent("a"), start + 19s) == at(start + 10s)

  copies.remove_expired(start + 20s)
  expect copies.originals.is_empty() and copies.room.used == 0
}

test "a datagram with no room isn't remembered, and pushes no other out" {
  start = Clock.monotonic()
  var copies = Copies.new(10s, Limit { total: 2, per_address: 1 })
  expect copies.remember(sent("a"), at(start))
  expect not copies.remember(sent("b", "10.0.0.7:5001"), at(start))
  expect copies.remember(sent("b", "10.0.0.8:5000"), at(start + 1s))
  expect copies.originals.keys() == [sent("a"), sent("b", "10.0.0.8:5000")]

  copies.remove_expired(start + 10s)
  expect copies.remember(sent("b"), at(start + 10s))
}
