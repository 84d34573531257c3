import ./wire { export_time, message_of }

test "a header gives the export time, the sequence number and the domain" {
  expect parse(message_of([], domain: 7, sequence: 41)).header
    == Header { export_time, sequence: 41, domain: 7 }
}

test "a datagram that isn't exactly one IPFIX message is malformed" {
  expect parse([]) fails :short_header
  expect parse([0, 10, 0, 8, 0, 0, 0, 0]) fails :short_header
  expect parse([0, 9] + message_of([])[2..]) fails :wrong_version
  expect parse(message_of([]) + [0]) fails :wrong_length
  expect parse(message_of([])[..15]) fails :wrong_length
}
