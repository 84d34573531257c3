// Reads the structure of an IPFIX message (RFC 7011, section 3). Data sets are left as bytes, since
// their records can't be told apart without a template.
import cursor { Cursor }
import ./template { Element, Field, FixedSize, Template }

const ipfix_version = 10
const set_header_size = 4
const template_header_size = 4
const template_set_id = 2
const options_template_set_id = 3
const enterprise_bit = 0x8000
const variable_length = 65_535

// A data set has the id of its template.
pub type TemplateId = u16 where it >= 256

pub data Header {
  export_time: u32,  // in seconds since 1970, by the logger's clock
  sequence: u32,
  domain: u32,
}

pub type Item =
  // The template is none if it's one that can't be used, such as an options template. It still
  // takes the id over from any earlier one.
  | template(TemplateId, Frozen<Template>?)
  | withdrawal
  | data_set(TemplateId, [u8])
  | reserved_set

// The items are in the order that they were sent.
pub data Message { header: Header, items: List<Item> }

// The last template that a message announces under each id.
pub type Layouts = Map<TemplateId, Frozen<Template>?>

pub fn Message.layouts(self) -> Layouts {
  var layouts = Layouts()
  for item in @items {
    if item is :template(id, template) { layouts[id] = template }
  }

  layouts
}

// Why a whole message is discarded (RFC 7011, section 9.1).
pub table Malformed | reason: Literal {
  short_header      | "it's shorter than a message header"
  wrong_version     | "its version isn't 10"
  wrong_length      | "its length field doesn't match the datagram"
  bad_set_length    | "a set's length doesn't fit the message"
  template_overrun  | "a template overruns its set"
  bad_template_id   | "a template's id is below 256"
}

pub fn parse(datagram: [u8]) -> Message fails Malformed {
  from datagram

  // A datagram is accepted just if it's laid out as the RFC says, and nothing in it is changed.
  claim succeeds == (has_header(datagram) and sets_in(datagram[16..]) is not none)
  claim if succeeds { is_header_of(result.header, datagram) }
  claim if succeeds {
    sets_in(datagram[16..]) == result.items.map(item => item.as_sent())
  }

  var input = cursor.new(datagram), items = List<Item>()
  header = read_header(edit input) catch cursor.Error(_) { fail Malformed.short_header }
  while not input.is_at_end() {
    invariant sets_in(datagram[16..])
      == joined(items.map(item => item.as_sent()), sets_in(input.rest))

    (set_id, body) = read_set(edit input) catch _ { fail Malformed.bad_set_length }
    if TemplateId.of(set_id) is some(id) {
      items.push(:data_set(id, body))
    } else if set_id == template_set_id or set_id == options_template_set_id {
      items.append(read_templates(set_id, body))
    } else {
      items.push(:reserved_set)
    }
  }

  Message { header, items }
}

fn read_header(edit input: Cursor) -> Header {
  claim succeeds == has_header(old input.rest)
  claim if succeeds {
    is_header_of(result, old input.rest) and input.rest == (old input.rest)[16..]
  }

  datagram_size = input.remaining()
  if input.be16() != ipfix_version { fail Malformed.wrong_version }
  if Int(input.be16()) != datagram_size { fail Malformed.wrong_length }
  Header { export_time: input.be32(), sequence: input.be32(), domain: input.be32() }
}

// Returns a set's id and its body. A length that's less than the set's own header fails too.
fn read_set(edit input: Cursor) -> (u16, [u8]) {
  set_id = input.be16()
  length = Int(input.be16())
  (set_id, input.bytes(length - set_header_size))
}

fn read_templates(set_id: u16, body: [u8]) -> List<Item> fails Malformed {
  claim templates_in(set_id, body)
    == if succeeds { result.map(item => item.as_sent()) } else { none }

  var input = cursor.new(body), items = List<Item>()
  while not is_template_padding(input.rest) {
    invariant templates_in(set_id, body)
      == joined(items.map(item => item.as_sent()), templates_in(set_id, input.rest))

    item = read_template(set_id, edit input) catch cursor.Error(_) {
      fail Malformed.template_overrun
    }

    items.push(item)
  }

  items
}

// Padding to a multiple of 8 can be as long as a template's header, but no header is all zeros.
fn is_template_padding(rest: [u8]) -> Bool {
  rest.size < template_header_size or rest.all(byte => byte == 0)
}

fn read_template(set_id: u16, edit input: Cursor) -> Item {
  claim if cut_template(set_id, old input.rest) is some((sent, rest)) {
    succeeds and result.as_sent() == sent and input.rest == rest
  } else {
    fails
  }

  number = input.be16()
  field_count = input.be16()

  // The set's own id, in place of a template's, withdraws them all.
  if field_count == 0 and number == set_id { return :withdrawal }
  id = TemplateId.of(number) else fail Malformed.bad_template_id
  if field_count == 0 { return :withdrawal }

  is_options = set_id == options_template_set_id
  if is_options { _ = input.be16() }  // how many of its fields are scope fields
  var fields = List<Field>()
  spec specifiers = input.rest
  for done in 0..field_count {
    invariant (cut_fields(specifiers, field_count) is none)
      == (cut_fields(input.rest, field_count - done) is none)
    invariant if cut_fields(input.rest, field_count - done) is some((later, rest)) {
      cut_fields(specifiers, field_count)
        == (fields.map(field => specifier_of(field)) + later, rest)
    }

    if read_field(edit input) is some(field) { fields.push(field) }
  }

  if is_options { return :template(id, none) }
  :template(id, Template.of(fields).map(template => Frozen.of(template)))
}

// Returns none for a field of length 0. It holds nothing, and thousands of them could otherwise
// make each byte of data into thousands of values.
fn read_field(edit input: Cursor) -> Field? {
  claim if cut_field(old input.rest) is some((sent, rest)) {
    succeeds
      and input.rest == rest
      and if result is some(field) {
        specifier_of(field) == sent and sent.length != 0
      } else {
        sent.length == 0
      }
  } else {
    fails
  }

  tagged_id = input.be16()
  size = input.be16()
  element = if tagged_id >= enterprise_bit {
    Element { enterprise: input.be32(), id: tagged_id - enterprise_bit }
  } else {
    Element { enterprise: 0, id: tagged_id }
  }

  if size == variable_length { return Field { element, length: :variable } }
  Field { element, length: :fixed(try FixedSize.of(size)) }
}

// What follows is the RFC's layout, for the claims above. It has its own numbers, and not the
// code's constants, so that one slip can't change both.

// A field as a template gives it. A length of 65,535 stands for a variable one.
pub spec data Specifier { enterprise: Int, id: Int, length: Int }

// A template with no fields is one that can't be used.
pub spec type Sent = template(Int, [Specifier]) | withdrawal | data_set(Int, [u8]) | reserved_set

spec fn specifier_of(field: Field) -> Specifier {
  length = match field.length {
    :fixed(size) => Int(size)
    :variable => 65_535
  }

  Specifier { enterprise: field.element.enterprise, id: field.element.id, length }
}

pub spec fn Item.as_sent(self) -> Sent {
  match self {
    :template(id, some(template)) =>
      :template(id, template.fields.map(field => specifier_of(field)))
    :template(id, none) => :template(id, [])
    :withdrawal => :withdrawal
    :data_set(id, body) => :data_set(id, body)
    :reserved_set => :reserved_set
  }
}

spec fn number_16(bytes: [u8], at: Int) -> Int { 256 * Int(bytes[at]) + Int(bytes[at + 1]) }

spec fn number_32(bytes: [u8], at: Int) -> Int {
  65_536 * number_16(bytes, at) + number_16(bytes, at + 2)
}

// Section 3.1.
pub spec fn has_header(datagram: [u8]) -> Bool {
  datagram.size >= 16 and number_16(datagram, 0) == 10 and number_16(datagram, 2) == datagram.size
}

pub spec fn is_header_of(header: Header, datagram: [u8]) -> Bool {
  has_header(datagram)
    and header.export_time == number_32(datagram, 4)
    and header.sequence == number_32(datagram, 8)
    and header.domain == number_32(datagram, 12)
}

spec fn joined(first: [Sent], later: [Sent]?) -> [Sent]? { first + (try later) }

// Section 3.3. This and the functions below return none for bytes that are malformed.
pub spec fn sets_in(bytes: [u8]) -> [Sent]? {
  decreases bytes.size

  if bytes.size == 0 { return some([]) }
  if bytes.size < 4 { return none }
  length = number_16(bytes, 2)
  if length < 4 or length > bytes.size { return none }
  joined(try items_in_set(number_16(bytes, 0), bytes[4..length]), sets_in(bytes[length..]))
}

spec fn items_in_set(set_id: Int, body: [u8]) -> [Sent]? {
  if set_id >= 256 { return some([:data_set(set_id, body)]) }
  if set_id == 2 or set_id == 3 { templates_in(set_id, body) } else { some([:reserved_set]) }
}

spec fn templates_in(set_id: Int, body: [u8]) -> [Sent]? {
  decreases body.size

  if body.size < 4 or (every byte in body { byte == 0 }) { return some([]) }
  (sent, rest) = try cut_template(set_id, body)
  joined([sent], templates_in(set_id, rest))
}

// Returns the template at the front of `bytes` and what comes after it (sections 3.4 and 8.1).
spec fn cut_template(set_id: Int, bytes: [u8]) -> (Sent, [u8])? {
  claim if result is some((_, rest)) { rest.size < bytes.size }

  if bytes.size < 4 { return none }
  (id, count) = (number_16(bytes, 0), number_16(bytes, 2))
  if count == 0 and (id >= 256 or id == set_id) { return (Sent.withdrawal, bytes[4..]) }
  header_size = if set_id == 3 { 6 } else { 4 }
  if id < 256 or bytes.size < header_size { return none }
  (fields, rest) = try cut_fields(bytes[header_size..], count)
  (Sent.template(id, if set_id == 3 { [] } else { fields }), rest)
}

// Returns the next `count` fields, without those of length 0, and what comes after them.
spec fn cut_fields(bytes: [u8], count: Int) -> ([Specifier], [u8])? {
  decreases count
  claim if result is some((_, rest)) { rest.size <= bytes.size }

  if count <= 0 { return ([], bytes) }
  (field, others) = try cut_field(bytes)
  (later, rest) = try cut_fields(others, count - 1)
  (if field.length == 0 { later } else { [field] + later }, rest)
}

// Section 3.2.
spec fn cut_field(bytes: [u8]) -> (Specifier, [u8])? {
  if bytes.size < 4 { return none }
  (id, length) = (number_16(bytes, 0), number_16(bytes, 2))
  if id < 32_768 { return (Specifier { enterprise: 0, id, length }, bytes[4..]) }
  if bytes.size < 8 { return none }
  (Specifier { enterprise: number_32(bytes, 4), id: id - 32_768, length }, bytes[8..])
}
