// Cuts a data set into records, and each record into values (RFC 7011, sections 3.4.3 and 7).
import cursor { Cursor }
import ./template { Element, Length, Template }

// In place of a variable-length value's length, this says that the next two bytes hold it.
const long_length_marker = 255

pub data Value { element: Element, bytes: [u8] }
pub data Record { values: List<Value> }

// The padding is what's left at the end of the set, which is too short to be a record.
pub data Contents { records: List<Record>, padding: [u8] }

// A record runs past the end of its set.
pub data Overrun {}

pub fn split(template: Template, body: [u8]) -> Contents fails Overrun {
  from body

  var input = cursor.new(body), records = List<Record>()
  while input.remaining() >= template.min_record_size {
    records.push(read_record(template, edit input) catch _ { fail Overrun {} })
  }

  Contents { records, padding: input.rest }
}

fn read_record(template: Template, edit input: Cursor) -> Record {
  from input

  var values = List<Value>()
  for field in template.fields {
    values.push(Value { element: field.element, bytes: read_value(field.length, edit input) })
  }

  Record { values }
}

fn read_value(length: Length, edit input: Cursor) -> [u8] {
  size = match length {
    :fixed(fixed_size) => Int(fixed_size)
    :variable => {
      first = input.u8()
      if first == long_length_marker { Int(input.be16()) } else { Int(first) }
    }
  }

  input.bytes(size)
}
