// Reads the structure of an IPFIX message (RFC 7011, section 3).
import cursor

const ipfix_version = 10

pub data Header {
  export_time: u32,  // in seconds since 1970, by the logger's clock
  sequence: u32,
  domain: u32,
}

pub data Message { header: Header }

// Why a whole message is discarded (RFC 7011, section 9.1).
pub table Malformed | reason: Literal {
  short_header      | "it's shorter than a message header"
  wrong_version     | "its version isn't 10"
  wrong_length      | "its length field doesn't match the datagram"
}

pub fn parse(datagram: [u8]) -> Message fails Malformed {
  var input = cursor.new(datagram)
  header = read_header(edit input) catch cursor.Error(_) { fail Malformed.short_header }
  Message { header }
}

fn read_header(edit input: cursor.Cursor) -> Header {
  datagram_size = input.remaining()
  if input.be16() != ipfix_version { fail Malformed.wrong_version }
  if Int(input.be16()) != datagram_size { fail Malformed.wrong_length }
  Header { export_time: input.be32(), sequence: input.be32(), domain: input.be32() }
}
