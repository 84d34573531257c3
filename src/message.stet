// Reads the structure of an IPFIX message (RFC 7011, section 3). Data sets are left as bytes, since
// their records can't be told apart without a template.
import cursor { Cursor }
import ./template { Element, Field, FixedSize, Template }

const ipfix_version = 10
const set_header_size = 4
const template_header_size = 4
const template_set_id = 2
const options_template_set_id = 3
const enterprise_bit = 0x8000
const variable_length = 65_535

// A data set has the id of its template.
pub type TemplateId = u16 where it >= 256

pub data Header {
  export_time: u32,  // in seconds since 1970, by the logger's clock
  sequence: u32,
  domain: u32,
}

pub type Item =
  // The template is none if it's one that can't be used, such as an options template. It still
  // takes the id over from any earlier one.
  | template(TemplateId, Frozen<Template>?)
  | withdrawal
  | data_set(TemplateId, [u8])
  | reserved_set

// The items are in the order that they were sent.
pub data Message { header: Header, items: List<Item> }

// Why a whole message is discarded (RFC 7011, section 9.1).
pub table Malformed | reason: Literal {
  short_header      | "it's shorter than a message header"
  wrong_version     | "its version isn't 10"
  wrong_length      | "its length field doesn't match the datagram"
  bad_set_length    | "a set's length doesn't fit the message"
  template_overrun  | "a template overruns its set"
  bad_template_id   | "a template's id is below 256"
}

pub fn parse(datagram: [u8]) -> Message fails Malformed {
  var input = cursor.new(datagram), items = List<Item>()
  header = read_header(edit input) catch cursor.Error(_) { fail Malformed.short_header }
  while not input.is_at_end() {
    (set_id, body) = read_set(edit input) catch _ { fail Malformed.bad_set_length }
    if TemplateId.of(set_id) is some(id) {
      items.push(:data_set(id, body))
    } else if set_id == template_set_id or set_id == options_template_set_id {
      items.append(read_templates(set_id, body))
    } else {
      items.push(:reserved_set)
    }
  }

  Message { header, items }
}

fn read_header(edit input: Cursor) -> Header {
  datagram_size = input.remaining()
  if input.be16() != ipfix_version { fail Malformed.wrong_version }
  if Int(input.be16()) != datagram_size { fail Malformed.wrong_length }
  Header { export_time: input.be32(), sequence: input.be32(), domain: input.be32() }
}

// Returns a set's id and its body. A length that's less than the set's own header fails too.
fn read_set(edit input: Cursor) -> (u16, [u8]) {
  set_id = input.be16()
  length = Int(input.be16())
  (set_id, input.bytes(length - set_header_size))
}

fn read_templates(set_id: u16, body: [u8]) -> List<Item> fails Malformed {
  var input = cursor.new(body), items = List<Item>()
  while not is_template_padding(input.rest) {
    item = read_template(set_id, edit input) catch cursor.Error(_) {
      fail Malformed.template_overrun
    }

    items.push(item)
  }

  items
}

// Padding to a multiple of 8 can be as long as a template's header, but no header is all zeros.
fn is_template_padding(rest: [u8]) -> Bool {
  rest.size < template_header_size or rest.all(byte => byte == 0)
}

fn read_template(set_id: u16, edit input: Cursor) -> Item {
  number = input.be16()
  field_count = input.be16()

  // The set's own id, in place of a template's, withdraws them all.
  if field_count == 0 and number == set_id { return :withdrawal }
  id = TemplateId.of(number) else fail Malformed.bad_template_id
  if field_count == 0 { return :withdrawal }

  is_options = set_id == options_template_set_id
  if is_options { _ = input.be16() }  // how many of its fields are scope fields
  var fields = List<Field>()
  for _ in 0..field_count {
    if read_field(edit input) is some(field) { fields.push(field) }
  }

  if is_options { return :template(id, none) }
  :template(id, Template.of(fields).map(template => Frozen.of(template)))
}

// Returns none for a field of length 0. It holds nothing, and thousands of them could otherwise
// make each byte of data into thousands of values.
fn read_field(edit input: Cursor) -> Field? {
  tagged_id = input.be16()
  size = input.be16()
  element = if tagged_id >= enterprise_bit {
    Element { enterprise: input.be32(), id: tagged_id - enterprise_bit }
  } else {
    Element { enterprise: 0, id: tagged_id }
  }

  if size == variable_length { return Field { element, length: :variable } }
  Field { element, length: :fixed(try FixedSize.of(size)) }
}
