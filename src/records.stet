// Cuts a data set into records, and each record into values (RFC 7011, sections 3.4.3 and 7).
import cursor { Cursor }
import ./template { Element, Field, Length, Template }

// In place of a variable-length value's length, this says that the next two bytes hold it.
const long_length_marker = 255

pub data Value { element: Element, bytes: [u8] }
pub data Record { values: List<Value> }

// The padding is what's left at the end of the set, which is too short to be a record.
pub type Contents { pub readonly records: List<Record>, pub readonly padding: [u8] }
  // All of a set's records have the same fields.
  claim every record in @records { record.elements() == @records[0].elements() }

// A record runs past the end of its set.
pub data Overrun {}

pub fn split(template: Template, body: [u8]) -> Contents fails Overrun {
  from body
  claim fails == overruns(template, body)
  claim if succeeds {
    result.records.map(record => record.parts()) == records_in(template, body)
  }

  var input = cursor.new(body), records = List<Record>()
  while input.remaining() >= template.min_record_size {
    // The records that have been read all fit, so any overrun is in what's left.
    invariant overruns(template, body) == overruns(template, input.rest)
    invariant records_in(template, body)
      == records.map(record => record.parts()) + records_in(template, input.rest)
    invariant every record in records {
      record.elements() == template.fields.map(field => field.element)
    }

    records.push(read_record(template, edit input) catch _ { fail Overrun {} })
  }

  Contents { records, padding: input.rest }
}

fn read_record(template: Template, edit input: Cursor) -> Record {
  from input
  claim fails == (after_record(template.fields, old input.rest) is none)
  claim if succeeds {
    after_record(template.fields, old input.rest) == input.rest
      and result.parts() == record_at(template.fields, old input.rest)
  }

  claim if succeeds {
    result.elements() == template.fields.map(field => field.element)
  }

  var values = List<Value>()
  for done, field in template.fields {
    invariant after_record(template.fields, old input.rest)
      == after_record(template.fields[done..], input.rest)
    invariant record_at(template.fields, old input.rest)
      == values.map(value => (value.element, value.bytes))
        + record_at(template.fields[done..], input.rest)

    values.push(Value { element: field.element, bytes: read_value(field.length, edit input) })
  }

  Record { values }
}

fn read_value(length: Length, edit input: Cursor) -> [u8] {
  claim if cut_value(length, old input.rest) is some((value, rest)) {
    succeeds and result == value and input.rest == rest
  } else {
    fails
  }

  size = match length {
    :fixed(fixed_size) => Int(fixed_size)
    :variable => {
      first = input.u8()
      if first == long_length_marker { Int(input.be16()) } else { Int(first) }
    }
  }

  input.bytes(size)
}

// What follows is the RFC's layout, for the claims above.

// Returns the value at the front of `bytes` and what comes after it, or none if it doesn't fit.
spec fn cut_value(length: Length, bytes: [u8]) -> ([u8], [u8])? {
  (start, size) = match length {
    :fixed(fixed_size) => (0, Int(fixed_size))
    :variable => match bytes {
      [255, high, low, ..] => (3, 256 * Int(high) + Int(low))
      [short, ..] if short < 255 => (1, Int(short))
      else => return none
    }
  }

  if start + size <= bytes.size {
    (bytes[start..start + size], bytes[start + size..])
  } else {
    none
  }
}

// Returns what comes after the record at the front of `bytes`, or none if it doesn't fit.
spec fn after_record(fields: [Field], bytes: [u8]) -> [u8]? {
  claim if result is some(rest) { rest.size + fields.size <= bytes.size }

  // So a whole record is never taken for padding.
  claim if result is not none { fields.sum(field => field.min_size()) <= bytes.size }

  field = fields.first() else return bytes
  (_, rest) = try cut_value(field.length, bytes)
  after_record(fields[1..], rest)
}

spec fn record_at(fields: [Field], bytes: [u8]) -> [(Element, [u8])] {
  field = fields.first() else return []
  (value, rest) = cut_value(field.length, bytes) else return []
  [(field.element, value)] + record_at(fields[1..], rest)
}

pub spec fn overruns(template: Template, body: [u8]) -> Bool {
  decreases body.size

  if body.size < template.min_record_size { return false }
  rest = after_record(template.fields, body) else return true
  overruns(template, rest)
}

pub spec fn records_in(template: Template, body: [u8]) -> [[(Element, [u8])]] {
  decreases body.size

  if body.size < template.min_record_size { return [] }
  rest = after_record(template.fields, body) else return []
  [record_at(template.fields, body)] + records_in(template, rest)
}

pub spec fn Record.parts(self) -> [(Element, [u8])] {
  @values.map(value => (value.element, value.bytes))
}

pub spec fn Record.elements(self) -> [Element] { @values.map(value => value.element) }
