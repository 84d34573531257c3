import ./origin { Origin }
import ./wire { export_time, session_of }

test "each line is a word, and then JSON that begins with its stream" {
  (kind, word, rest) = each(
    (
      Kind.gap(Gap { first: 4_294_967_295, count: 2, from: export_time, to: export_time + 4 }),
      "gap",
      `,"first":4294967295,"count":2,"from":"2027-01-06T00:00:00Z","to":"2027-01-06T00:00:04Z"}`,
    ),
    (Kind.reset(530, 0), "reset", `,"expected":530,"sequence":0}`),
    (Kind.silent, "silent", "}"),
    (Kind.resumed, "resumed", "}"),
    (
      Kind.stream(Totals { readings: 1, missing: 2, duplicate: 3, reset: 4 }),
      "stream",
      `,"readings":1,"missing":2,"duplicate":3,"reset":4}`,
    ),
  )
  origin = Origin.of(session_of("[::1]:5000"), merge_ports: false)
  expect Event { stream: StreamId { origin, domain: 7 }, kind }.line()
    == word + ` {"exporter":"[::1]:5000","collector":"10.0.0.1:4739","domain":7` + rest
}

test "the missing total stops at the largest Int" {
  var totals = Totals { missing: Int.max_value() - 1 }
  totals.add(:gap(Gap { first: 0, count: 100_000_000, from: 0, to: 0 }))
  expect totals.missing == Int.max_value()
}
