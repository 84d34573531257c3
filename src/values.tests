import ./wire { export_time }

fn shown(data_type: DataType, bytes: [u8]) -> Text? {
  to_json(data_type, scale.unscaled, bytes, export_time)
}

expect shown(:unsigned16, [0xff, 0xfe]) == "65534"
expect shown(:signed16, [0xff, 0xfe]) == "-2"
expect shown(:unsigned64, [0xff; 8]) == "18446744073709551615"
expect shown(:signed64, [0x80, 0, 0, 0, 0, 0, 0, 0]) == "-9223372036854775808"

// A 24-bit converter's sample keeps its sign.
expect shown(:signed32, [0x80, 0, 0]) == "-8388608"
expect shown(:signed32, [0x7f, 0xff, 0xff]) == "8388607"

test "an integer reads back from any size that holds it" (value: i32) {
  bytes = u64.wrap(value).be_bytes()
  for size in 1..=8 {
    if size >= 4 or -(1 << (8 * size - 1)) <= value < 1 << (8 * size - 1) {
      expect shown(:signed64, bytes[8 - size..]) == "{value}"
    }
  }

  expect shown(:unsigned64, bytes) == "{u64.wrap(value)}"
}

table Sizes    | data_type: DataType | allowed: [Int] {
  unsigned8    | :unsigned8          | [1]
  unsigned16   | :unsigned16         | [1, 2]
  unsigned32   | :unsigned32         | [1, 2, 3, 4]
  unsigned64   | :unsigned64         | [1, 2, 3, 4, 5, 6, 7, 8]
  signed8      | :signed8            | [1]
  signed16     | :signed16           | [1, 2]
  signed32     | :signed32           | [1, 2, 3, 4]
  signed64     | :signed64           | [1, 2, 3, 4, 5, 6, 7, 8]
  float32      | :float32            | [4]
  float64      | :float64            | [4, 8]
  mac_address  | :mac_address        | [6]
  ipv4_address | :ipv4_address       | [4]
  ipv6_address | :ipv6_address       | [16]
  seconds      | :seconds            | [4]
  milliseconds | :milliseconds       | [8]
  microseconds | :microseconds       | [8]
  nanoseconds  | :nanoseconds        | [8]
}

test "a value of the wrong size isn't decoded" {
  row = each(Sizes.all)
  for size in 0..20 {
    expect (shown(row.data_type, List.filled(size, u8(0))) is not none) == row.allowed.has(size)
  }
}

test "every type of number is scaled" {
  data_type = each(DataType.all.filter(candidate => candidate.is_number))
  two: List<u8> = if data_type is :float32 | :float64 { [0x40, 0, 0, 0] } else { [2] }
  expect to_json(data_type, try scale.parse("0.3"), two, export_time) == "0.6"
}

expect shown(:float32, [0x3d, 0xcc, 0xcc, 0xcd]) == "0.1"
expect shown(:float64, F64.bits(-12.5).be_bytes()) == "-12.5"
expect shown(:float32, [0x7f, 0xc0, 0, 0]) is none

expect shown(:boolean, [1]) == "true" and shown(:boolean, [2]) == "false"
expect shown(:boolean, [0]) is none and shown(:boolean, [1, 1]) is none

expect shown(:string, "pier \"3\"\n\0\0") == `"pier \"3\"\n"`
expect shown(:string, [0, 0]) == `""`
expect shown(:string, [0xff]) is none

expect shown(:octet_array, [0, 0xab]) == `"00ab"`
expect shown(:mac_address, [0, 1, 2, 0xab, 4, 5]) == `"00:01:02:ab:04:05"`
expect shown(:ipv4_address, [10, 0, 0, 7]) == `"10.0.0.7"`
expect shown(:ipv6_address, concat([[0x20, 1], [0; 13], [1]])) == `"2001::1"`

expect shown(:seconds, export_time.be_bytes()) == `"2027-01-06T00:00:00Z"`
expect shown(:milliseconds, u64(1_799_193_600_250).be_bytes()) == `"2027-01-06T00:00:00.250Z"`
expect shown(:milliseconds, [0xff; 8]) is none

test "the last time that's written is at the end of the year 9999" {
  expect shown(:milliseconds, u64(253_402_300_799_999).be_bytes()) == `"9999-12-31T23:59:59.999Z"`
  expect shown(:milliseconds, u64(253_402_300_800_000).be_bytes()) is none
}

fn ntp(seconds: u32, fraction: u32) -> List<u8> {
  concat([seconds.be_bytes(), fraction.be_bytes()])
}

const ntp_export_time: u32 = 4_008_182_400

test "a fraction of a second is rounded back to what the logger meant" {
  expect shown(:microseconds, ntp(ntp_export_time, 4294)) == `"2027-01-06T00:00:00.000001Z"`
  expect shown(:nanoseconds, ntp(ntp_export_time, 4)) == `"2027-01-06T00:00:00.000000001Z"`
  expect shown(:nanoseconds, ntp(ntp_export_time, 1 << 31)) == `"2027-01-06T00:00:00.500000000Z"`
  expect shown(:nanoseconds, ntp(ntp_export_time, 0xffff_ffff))
    == `"2027-01-06T00:00:01.000000000Z"`
}

test "the low 11 bits of a time in microseconds are ignored" {
  fraction = each(u32(0x800), u32(0xfff))
  expect shown(:microseconds, ntp(ntp_export_time, fraction)) == `"2027-01-06T00:00:00.000000Z"`
}

test "an NTP time carries on past 2036" {
  expect shown(:microseconds, ntp(4, 0)) == `"2036-02-07T06:28:20.000000Z"`
}

test "any bytes give JSON or nothing" (data_type: DataType, bytes: List<u8>, exported: u32) {
  if to_json(data_type, scale.unscaled, bytes, exported) is some(text) { _ = json.parse(text) }
}
