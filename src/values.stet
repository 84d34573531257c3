// IPFIX's data types, and how a value of each is read (RFC 7011, section 6).
import addr
import codec
import json
import time { Timestamp }
import ./scale { Integer, Scale }

const ntp_seconds_before_1970 = 2_208_988_800
const nanos_per_second = 1_000_000_000

// In a dateTimeMicroseconds, the fraction's low 11 bits mean nothing.
const microsecond_bits: u32 = 0xffff_f800

// The labels are the names that the RFC uses.
pub table DataType | label: Str             | is_number: Bool {
  unsigned8        | "unsigned8"            | true
  unsigned16       | "unsigned16"           | true
  unsigned32       | "unsigned32"           | true
  unsigned64       | "unsigned64"           | true
  signed8          | "signed8"              | true
  signed16         | "signed16"             | true
  signed32         | "signed32"             | true
  signed64         | "signed64"             | true
  float32          | "float32"              | true
  float64          | "float64"              | true
  boolean          | "boolean"              | false
  string           | "string"               | false
  octet_array      | "octetArray"           | false
  mac_address      | "macAddress"           | false
  ipv4_address     | "ipv4Address"          | false
  ipv6_address     | "ipv6Address"          | false
  seconds          | "dateTimeSeconds"      | false
  milliseconds     | "dateTimeMilliseconds" | false
  microseconds     | "dateTimeMicroseconds" | false
  nanoseconds      | "dateTimeNanoseconds"  | false
}

// Returns the value as JSON, or none if the bytes aren't a value of this type.
pub fn to_json(data_type: DataType, factor: Scale, bytes: [u8], export_time: u32) -> Text? {
  claim never panics
  claim terminates

  // A number is what the logger sent, times its factor. It's only refused if its size is wrong, or
  // it isn't finite.
  claim match data_type {
    :unsigned8 => is_scaled(result, factor, sent_unsigned(bytes, 1))
    :unsigned16 => is_scaled(result, factor, sent_unsigned(bytes, 2))
    :unsigned32 => is_scaled(result, factor, sent_unsigned(bytes, 4))
    :unsigned64 => is_scaled(result, factor, sent_unsigned(bytes, 8))
    :signed8 => is_scaled(result, factor, sent_signed(bytes, 1))
    :signed16 => is_scaled(result, factor, sent_signed(bytes, 2))
    :signed32 => is_scaled(result, factor, sent_signed(bytes, 4))
    :signed64 => is_scaled(result, factor, sent_signed(bytes, 8))
    :float32 => is_scaled_float(result, factor, sent_float(bytes, 4))
    :float64 => is_scaled_float(result, factor, sent_float(bytes, 8))
    else => not data_type.is_number
  }

  match data_type {
    :unsigned8 => factor.times_integer(try unsigned(bytes, 1))
    :unsigned16 => factor.times_integer(try unsigned(bytes, 2))
    :unsigned32 => factor.times_integer(try unsigned(bytes, 4))
    :unsigned64 => factor.times_integer(try unsigned(bytes, 8))
    :signed8 => factor.times_integer(try signed(bytes, 1))
    :signed16 => factor.times_integer(try signed(bytes, 2))
    :signed32 => factor.times_integer(try signed(bytes, 4))
    :signed64 => factor.times_integer(try signed(bytes, 8))
    :float32 => factor.times_float(try float(bytes, 4))
    :float64 => factor.times_float(try float(bytes, 8))
    :boolean => match bytes {
      [1] => "true"
      [2] => "false"
      else => none
    }
    :string => json.quote(try without_trailing_zeros(bytes).utf8())
    :octet_array => json.quote(codec.hex(bytes))
    :mac_address => json.quote((try exactly(6, bytes)).map(byte => byte.hex(2)).join(":"))
    :ipv4_address => json.quote("{try addr.from_bytes(try exactly(4, bytes))}")
    :ipv6_address => json.quote("{try addr.from_bytes(try exactly(16, bytes))}")
    :seconds => json.quote(seconds_text(try (try exactly(4, bytes)).be32(0)))
    :milliseconds => json.quote(try milliseconds_text(try (try exactly(8, bytes)).be64(0)))
    :microseconds => {
      fraction = (try (try exactly(8, bytes)).be32(4)) & microsecond_bits
      json.quote(ntp_time(try bytes.be32(0), fraction, export_time, 1000).format_fixed(6))
    }
    :nanoseconds => {
      fraction = try (try exactly(8, bytes)).be32(4)
      json.quote(ntp_time(try bytes.be32(0), fraction, export_time, 1).format_fixed(9))
    }
  }
}

fn exactly(size: Int, bytes: [u8]) -> [u8]? {
  if bytes.size == size { bytes } else { none }
}

type IntegerSize = Int where 1 <= it <= 8

// An integer may be sent in fewer bytes than its type has (section 6.2).
fn unsigned(bytes: [u8], max_size: IntegerSize) -> Integer? {
  claim result == sent_unsigned(bytes, max_size)

  if bytes.is_empty() or bytes.size > max_size { return none }
  var value: u64 = 0
  for byte in bytes { value = value * 256 + byte }
  i128(value)
}

fn signed(bytes: [u8], max_size: IntegerSize) -> Integer? {
  claim result == sent_signed(bytes, max_size)

  if bytes.is_empty() or bytes.size > max_size { return none }
  var value = Int(i8.wrap(bytes[0]))
  for byte in bytes[1..] { value = value * 256 + byte }
  i128(value)
}

// A float64 may be sent as a float32.
fn float(bytes: [u8], max_size: Int) -> F64? {
  if bytes.size > max_size { return none }
  match bytes.size {
    4 => F32.from_bits(try bytes.be32(0)).shortest_f64()
    8 => F64.from_bits(try bytes.be64(0))
    else => none
  }
}

// Loggers fill out a fixed-length string with zeros.
fn without_trailing_zeros(bytes: [u8]) -> [u8] {
  last = bytes.find_last_where(byte => byte != 0) else return []
  bytes[..last + 1]
}

pub fn seconds_text(since_1970: u32) -> Text {
  Timestamp.from_nanos(Int(since_1970) * nanos_per_second).format_fixed(0)
}

// Returns none after the year 9999, which RFC 3339 can't write.
fn milliseconds_text(since_1970: u64) -> Text? {
  if since_1970 > time.max_millis { return none }
  time.format_ms(Moment.from_ms(Int(since_1970)))
}

// Reads an NTP timestamp, to the nearest multiple of `step` nanoseconds. Its seconds start again
// from 0 in 2036, so this takes the time that's closest to the export time (section 5.2).
fn ntp_time(seconds: u32, fraction: u32, export_time: u32, step: u16) -> Timestamp {
  require step >= 1

  since_export = i32.wrap(Int(seconds) - ntp_seconds_before_1970 - Int(export_time))
  steps = (Int(fraction) * (nanos_per_second / Int(step)) + (1 << 31)) >> 32
  Timestamp.from_nanos((Int(export_time) + Int(since_export)) * nanos_per_second + steps * step)
}

// What follows is the RFC's encoding of numbers, for the claims above.

spec fn sent_unsigned(bytes: [u8], max_size: Int) -> Int? {
  if 1 <= bytes.size <= max_size { big_endian(bytes) } else { none }
}

// It's in two's complement.
spec fn sent_signed(bytes: [u8], max_size: Int) -> Int? {
  value = try sent_unsigned(bytes, max_size)
  if bytes[0] >= 128 { value - pow256(bytes.size) } else { value }
}

spec fn sent_float(bytes: [u8], max_size: Int) -> F64? {
  if bytes.size == 4 { return F32.from_bits(try bytes.be32(0)).shortest_f64() }
  if bytes.size == 8 and max_size == 8 { F64.from_bits(try bytes.be64(0)) } else { none }
}

spec fn is_scaled(text: Text?, factor: Scale, sent: Int?) -> Bool {
  value = sent else return text is none
  text is some(written) and factor.is_product(written, value, 0)
}

spec fn is_scaled_float(text: Text?, factor: Scale, sent: F64?) -> Bool {
  value = sent else return text is none
  factor.is_float_product(text, value)
}
