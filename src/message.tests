import ./wire {
  export_time, iana_field, message_of, options_template_set, set_of, template_record, template_set,
  variable, vendor, vendor_field,
}

test "a header gives the export time, the sequence number and the domain" {
  expect parse(message_of([], domain: 7, sequence: 41)).header
    == Header { export_time, sequence: 41, domain: 7 }
}

test "a datagram that isn't exactly one IPFIX message is malformed" {
  expect parse([]) fails :short_header
  expect parse([0, 10, 0, 8, 0, 0, 0, 0]) fails :short_header
  expect parse([0, 9] + message_of([])[2..]) fails :wrong_version
  expect parse(message_of([]) + [0]) fails :wrong_length
  expect parse(message_of([])[..15]) fails :wrong_length
}

fn template_item(id: TemplateId, take fields: List<Field>) -> Item {
  :template(id, Frozen.of(Template.of(fields) else panic("a test's template has fields")))
}

const time_field: Field = Field { element: Element { enterprise: 0, id: 323 }, length: :fixed(8) }

test "templates and data sets come out in the order they were sent" {
  first = template_record(256, [iana_field(323, 8), vendor_field(2, variable)])
  second = template_record(300, [iana_field(323, 8)])
  datagram = message_of([set_of(256, [1, 2]), set_of(2, first + second), set_of(9, [3])])
  name_field = Field { element: Element { enterprise: vendor, id: 2 }, length: :variable }
  expect parse(datagram).items == [
    :data_set(256, [1, 2]),
    template_item(256, [time_field, name_field]),
    template_item(300, [time_field]),
    :reserved_set,
  ]
}

test "padding may follow the last template" {
  padding: List<u8> = each([0], [0, 0, 0], [9, 9], [0, 0, 0, 0, 0, 0, 0])
  datagram = message_of([set_of(2, template_record(256, [iana_field(323, 8)]) + padding)])
  expect parse(datagram).items == [template_item(256, [time_field])]
}

test "a template with no fields is a withdrawal" {
  datagram = message_of([template_set(256, []), template_set(2, []), set_of(3, [0, 3, 0, 0])])
  expect parse(datagram).items == [:withdrawal, :withdrawal, :withdrawal]
}

test "a field of length 0 is left out" {
  datagram = message_of([template_set(256, [vendor_field(1, 0), iana_field(323, 8)])])
  expect parse(datagram).items == [template_item(256, [time_field])]
}

test "an options template, or one whose records would be empty, only claims its id" {
  datagram = message_of([options_template_set(256), template_set(257, [vendor_field(1, 0)])])
  expect parse(datagram).items == [:template(256, none), :template(257, none)]
}

test "a set has to fit its message, and hold its own header" {
  set: List<u8> = each([1], [1, 0, 0], [1, 0, 0, 0], [1, 0, 0, 3], [1, 0, 0, 6, 7])
  expect parse(message_of([set])) fails :bad_set_length
}

test "a template has to fit its set, even if the message goes on" {
  record = template_record(256, [iana_field(323, 8), vendor_field(2, 4)])
  cut_short = set_of(2, record[..each(4..16)])
  expect parse(message_of([cut_short, set_of(256, [0; 16])])) fails :template_overrun
}

test "a template's id is at least 256" {
  expect parse(message_of([template_set(255, [iana_field(323, 8)])])) fails :bad_template_id
  expect parse(message_of([template_set(3, [])])) fails :bad_template_id
}
