import ./store { Store }
import ./wire { iana_field, message_of, session_of, set_of, template_set, variable, vendor_field }

const fields_file = """
  enterprise,id,name,type,scale
  32473,1,gauge,string,
  32473,2,microstrain,signed32,0.01
  """

fn readings_in(datagram: [u8]) -> Readings {
  var templates = Store.new(10m)
  session = session_of("[2001:db8::7]:5000", "[2001:db8::1]:4739")
  decoded = decoder.decode(edit templates, session, datagram, Clock.monotonic())
  of(decoded, session, Moment.from_ms(1_799_193_601_500) + 49us, dictionary.parse(fields_file))
}

fn readings_of(fields: [List<u8>], body: [u8]) -> Readings {
  readings_in(message_of([template_set(256, fields), set_of(256, body)], domain: 7, sequence: 41))
}

test "each record is a line that says where it came from" {
  readings = readings_of(
    [vendor_field(1, variable), vendor_field(2, 2)],
    [2, 'G', '1', 0x30, 0x39, 0, 0xff, 0xfe],
  )
  origin = `{"received":"2027-01-06T00:00:01.500Z","exported":"2027-01-06T00:00:00Z",`
    + `"exporter":"[2001:db8::7]:5000","collector":"[2001:db8::1]:4739",`
    + `"domain":7,"sequence":41,"template":256,`
  expect readings.lines.lines() == [
    origin + `"values":{"gauge":"G1","microstrain":123.45}}`,
    origin + `"values":{"gauge":"","microstrain":-0.02}}`,
  ]
  expect readings.count == 2 and readings.problems.is_empty()
}

test "an unknown field, or a value that doesn't suit its type, is kept raw" {
  readings =
    readings_of([vendor_field(2, 5), iana_field(2, 1), vendor_field(1, 1)], [1, 2, 3, 4, 5, 6, 'G'])
  expect readings.lines.ends_with(
    `"values":{"gauge":"G"},"raw":{"microstrain":"0102030405","0/2":"06"}}` + "\n"
  )
  expect readings.problems == [:bad_value, :unknown_field]
}

test "a repeated field keeps each value, and padding fields are left out" {
  strain = vendor_field(2, 1)
  expect readings_of([strain, iana_field(210, 2), strain, strain], [1, 0, 0, 2, 3]).lines
    .ends_with(`"values":{"microstrain":0.01,"microstrain#2":0.02,"microstrain#3":0.03}}` + "\n")
}

test "a set with no records or no template gives no lines" {
  expect readings_of([vendor_field(2, 4)], []) == Readings {}
  expect readings_in(message_of([set_of(256, [1, 2, 3, 4])])) == Readings {}
}

fn expect_json_lines(datagram: [u8]) {
  readings = readings_in(datagram) catch _ { return }
  expect readings.lines.lines().size == readings.count
  for line in readings.lines.lines() { expect not json.parse(line).root().has_duplicate_names() }
}

test "a damaged message is discarded, or gives one line of JSON for each reading" (
  changes: List<(u8, u8)>,
) {
  fields = [iana_field(324, 8), vendor_field(1, variable), vendor_field(2, 3)]
  record = concat([[0xee; 8], [255, 0, 3], "a\n\"", [1, 2, 3]])
  var datagram = message_of([template_set(256, fields), set_of(256, record + record)])
  expect readings_in(datagram).count == 2
  for (position, byte) in changes {
    datagram[Int(position) % datagram.size] = byte
    expect_json_lines(datagram)
  }
}
