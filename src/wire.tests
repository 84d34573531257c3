// Builds IPFIX messages for the tests, from RFC 7011 and without the collector's code.

pub const export_time: u32 = 1_799_193_600  // 2027-01-06T00:00:00Z

pub fn message_of(sets: [List<u8>], domain: u32 = 1, sequence: u32 = 0) -> List<u8> {
  var bytes = List<u8>()
  bytes.put_be16(10)
  bytes.put_be16(u16(16 + sets.sum(set => set.size)))
  bytes.put_be32(export_time)
  bytes.put_be32(sequence)
  bytes.put_be32(domain)
  for set in sets { bytes.extend(set) }
  bytes
}
