import ./room { Limit }
import ./wire {
  message_of, options_template_set, session_of, set_of, template_set, variable, vendor_field,
}

// A store, and the time at which it gets its next message.
type Bench { store: Store, now: MonotonicTime }

fn Bench.new() -> Bench { Bench { store: Store.new(10m), now: Clock.monotonic() } }

const logger: Session = session_of("10.0.0.7:5000")

// Returns each record as its field ids and bytes, as in "1=[7] 2=[8]", and then each problem.
fn Bench.send(
  edit self,
  sets: [List<u8>],
  session: Session = logger,
  domain: u32 = 1,
) -> List<Text> {
  datagram = message_of(sets, domain)
  decoded = decode(edit @store, session, datagram, @now)
  var lines = List<Text>()
  for set in decoded.data_sets {
    for record in (set.contents else continue).records {
      lines.push(
        record.values.map(value => "{value.element.id}={value.bytes.map(b => Int(b))}").join(" ")
      )
    }
  }

  for problem in decoded.problems { lines.push(problem.name) }
  lines
}

// Announces template 256, with one field of one byte.
fn template_for(field_id: u16) -> List<u8> { template_set(256, [vendor_field(field_id, 1)]) }

const seven: List<u8> = set_of(256, [7])

test "data is decoded once its template has arrived, and not before" {
  var bench = Bench.new()
  expect bench.send([seven]) == ["no_template"]
  expect bench.send([seven, template_for(1), set_of(256, [8, 9])])
    == ["1=[8]", "1=[9]", "no_template"]
  expect bench.send([seven]) == ["1=[7]"]
}

test "a replacement takes over in the middle of a message" {
  var bench = Bench.new()
  _ = bench.send([template_for(1)])
  expect bench.send([seven, template_for(2), seven, template_for(3)]) == ["1=[7]", "2=[7]"]
  expect bench.send([seven]) == ["3=[7]"]
}

test "each address, each port and the domain keeps templates apart" {
  (other, domain) = each(
    (session_of("10.0.0.8:5000"), u32(1)),
    (session_of("10.0.0.7:5001"), u32(1)),
    (session_of("10.0.0.7:5000", "10.0.0.2:4739"), u32(1)),
    (session_of("10.0.0.7:5000", "10.0.0.1:4740"), u32(1)),
    (Session { ..logger, zone: 2 }, u32(1)),
    (logger, u32(2)),
  )
  var bench = Bench.new()
  _ = bench.send([template_for(1)])
  expect bench.send([seven], other, domain) == ["no_template"]
  expect bench.send([template_for(2), seven], other, domain) == ["2=[7]"]
  expect bench.send([seven]) == ["1=[7]"]
}

test "data doesn't keep its template alive" {
  var bench = Bench.new()
  _ = bench.send([template_for(1)])
  bench.now += 9m
  expect bench.send([seven]) == ["1=[7]"]
  bench.now += 1m
  expect bench.send([seven]) == ["no_template"]
  expect bench.send([template_for(1), seven]) == ["1=[7]"]
}

test "an options template ends the template whose id it takes" {
  var bench = Bench.new()
  _ = bench.send([template_for(1)])
  expect bench.send([options_template_set(256), seven]) == ["unusable_template", "no_template"]
  expect bench.send([seven]) == ["no_template"]
}

test "withdrawals and reserved sets are only counted" {
  var bench = Bench.new()
  _ = bench.send([template_for(1)])
  expect bench.send([template_set(256, []), template_set(2, []), set_of(4, [1]), seven])
    == ["1=[7]", "withdrawal", "withdrawal", "reserved_set"]
  expect bench.send([seven]) == ["1=[7]"]
}

test "a record that was cut short is counted, and padding isn't" {
  var bench = Bench.new()
  _ = bench.send([template_set(256, [vendor_field(1, 2)])])
  expect bench.send([set_of(256, [1, 2, 0])]) == ["1=[1, 2]"]
  expect bench.send([set_of(256, [1, 2, 3])]) == ["1=[1, 2]", "nonzero_padding"]
}

test "an overrun discards all of its message's data, and none of its templates" {
  var bench = Bench.new()
  _ = bench.send([template_for(1), template_set(257, [vendor_field(5, variable)])])
  expect bench.send([seven, template_for(2), set_of(257, [2, 1]), seven]) == ["overrun"]
  expect bench.send([seven]) == ["2=[7]"]
}

test "a replacement gets through after data that overruns with the old template" {
  var bench = Bench.new()
  _ = bench.send([template_set(256, [vendor_field(5, variable)])])
  expect bench.send([seven, template_for(2)]) == ["overrun"]
  expect bench.send([seven, template_for(2)]) == ["2=[7]"]
}

test "a template with no room is counted, and only decodes its own message" {
  no_room = Limit { total: 0, per_address: 16 << 20 }
  var bench = Bench { store: Store.new(10m, no_room), now: Clock.monotonic() }
  expect bench.send([template_for(1), seven]) == ["1=[7]", "over_quota"]
  expect bench.send([seven]) == ["no_template"]
}
