// Builds IPFIX messages for the tests, from RFC 7011 and without the collector's code.
import addr
import ./udp { Session }

pub const export_time: u32 = 1_799_193_600  // 2027-01-06T00:00:00Z

pub fn message_of(
  sets: [List<u8>],
  domain: u32 = 1,
  sequence: u32 = 0,
  exported: u32 = export_time,
) -> List<u8> {
  var bytes = List<u8>()
  bytes.put_be16(10)
  bytes.put_be16(u16(16 + sets.sum(set => set.size)))
  bytes.put_be32(exported)
  bytes.put_be32(sequence)
  bytes.put_be32(domain)
  for set in sets { bytes.extend(set) }
  bytes
}

pub fn set_of(id: u16, body: [u8]) -> List<u8> {
  var bytes = List<u8>()
  bytes.put_be16(id)
  bytes.put_be16(u16(4 + body.size))
  bytes.extend(body)
  bytes
}

pub const vendor: u32 = 32_473  // the enterprise number that RFC 5612 keeps for examples
pub const variable: u16 = 65_535

pub fn vendor_field(id: u16, length: u16) -> List<u8> {
  var bytes = iana_field(0x8000 + id, length)
  bytes.put_be32(vendor)
  bytes
}

pub fn iana_field(id: u16, length: u16) -> List<u8> {
  var bytes = List<u8>()
  bytes.put_be16(id)
  bytes.put_be16(length)
  bytes
}

pub fn template_record(id: u16, fields: [List<u8>]) -> List<u8> {
  var bytes = List<u8>()
  bytes.put_be16(id)
  bytes.put_be16(u16(fields.size))
  for field in fields { bytes.extend(field) }
  bytes
}

// A template set that holds one template. With no fields, it's a withdrawal.
pub fn template_set(id: u16, fields: [List<u8>]) -> List<u8> {
  set_of(2, template_record(id, fields))
}

// An options template set that holds one template, with one scope field of 4 bytes.
pub fn options_template_set(id: u16) -> List<u8> {
  set_of(3, concat([id.be_bytes(), [0, 1, 0, 1], iana_field(149, 4)]))
}

pub fn session_of(exporter: Str, collector: Str = "10.0.0.1:4739") -> Session {
  Session { exporter: endpoint(exporter), collector: endpoint(collector) }
}

fn endpoint(text: Str) -> addr.Endpoint {
  addr.parse_endpoint(text) else panic("a test's address has a port")
}
