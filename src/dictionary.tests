const heading = "enterprise,id,name,type,scale\n"

test "a field is found by its enterprise and its id together" {
  fields = parse("{heading}7,1,strain,signed32,0.01\n8,1,gauge,string,\n")
  expect fields.get(Element { enterprise: 7, id: 1 })
    == Definition { name: "strain", data_type: :signed32, factor: try scale.parse("0.01") }
  expect fields.get(Element { enterprise: 8, id: 1 })
    == Definition { name: "gauge", data_type: :string, factor: scale.unscaled }
  expect fields.get(Element { enterprise: 0, id: 1 }) is none
}

test "observation times are built in, and other standard elements can be added" {
  fields = parse("{heading}0,138,observationPointId,unsigned64,\n")
  expect fields.get(Element { enterprise: 0, id: 323 })?.data_type == :milliseconds
  expect fields.get(Element { enterprise: 0, id: 138 })?.data_type == :unsigned64
}

test "each observation time has IANA's id, name and type" {
  (id, name, data_type) = each(
    (u16(322), "observationTimeSeconds", DataType.seconds),
    (u16(323), "observationTimeMilliseconds", DataType.milliseconds),
    (u16(324), "observationTimeMicroseconds", DataType.microseconds),
    (u16(325), "observationTimeNanoseconds", DataType.nanoseconds),
  )
  expect parse(heading).get(Element { enterprise: 0, id })
    == Definition { name, data_type, factor: scale.unscaled }
}

// These are written out again, so that a slip in DataType's table shows.
const named_types: [(Str, DataType)] = [
  ("unsigned8", :unsigned8),
  ("unsigned16", :unsigned16),
  ("unsigned32", :unsigned32),
  ("unsigned64", :unsigned64),
  ("signed8", :signed8),
  ("signed16", :signed16),
  ("signed32", :signed32),
  ("signed64", :signed64),
  ("float32", :float32),
  ("float64", :float64),
  ("boolean", :boolean),
  ("string", :string),
  ("octetArray", :octet_array),
  ("macAddress", :mac_address),
  ("ipv4Address", :ipv4_address),
  ("ipv6Address", :ipv6_address),
  ("dateTimeSeconds", :seconds),
  ("dateTimeMilliseconds", :milliseconds),
  ("dateTimeMicroseconds", :microseconds),
  ("dateTimeNanoseconds", :nanoseconds),
]

test "each of the RFC's type names gives that type, and a number can have a scale" {
  (label, data_type) = each(named_types)
  is_number = label.contains("signed") or label.contains("float")
  fields = parse("{heading}7,1,value,{label},{if is_number { "0.25" } else { "" }}\n")
  factor = if is_number { try scale.parse("0.25") } else { scale.unscaled }
  expect fields.get(Element { enterprise: 7, id: 1 })
    == Definition { name: "value", data_type, factor }
}

test "a spreadsheet's file is read, with its own order, spaces and extra columns" {
  fields = parse("\u{feff}Name, Type, Scale, ID, Enterprise, Note\r\nµε, signed16, 2, 1, 7, a\r\n")
  expect fields.get(Element { enterprise: 7, id: 1 })?.name == "µε"
}

test "a mistake is refused, with its line" {
  (row, mistake) = each(
    ("7,2,,signed32,", Mistake.bad_name),
    ("7,2,7/3,signed32,", Mistake.bad_name),
    ("7,2,strain#2,signed32,", Mistake.bad_name),
    ("7,2,strain,signed32,", Mistake.repeated_name),
    ("7,2,observationTimeSeconds,signed32,", Mistake.repeated_name),
    ("7,1,other,signed32,", Mistake.repeated_element),
    ("0,323,other,signed32,", Mistake.repeated_element),
    ("7,2,other,int,", Mistake.unknown_type),
    ("7,2,other,signed32,0", Mistake.bad_scale),
    ("7,2,other,string,2", Mistake.needless_scale),
  )
  expect parse("{heading}7,1,strain,signed32,1\n{row}\n") fails BadRow { line: 3, mistake }
}

test "an id or an enterprise that can't be sent is refused" {
  row = each("7,32768,strain,signed32,", "4294967296,1,strain,signed32,", "-1,1,strain,signed32,")
  expect parse("{heading}{row}\n") fails csv.RecordError { line: 2, .. }
}

test "a misspelled scale column doesn't leave readings unscaled" {
  expect parse("enterprise,id,name,type,scael\n7,1,strain,signed32,0.01\n") fails BadRow {
    line: 1,
    mistake: :bad_heading,
  }
}

test "a file with no heading isn't taken for one with no fields" {
  expect parse(each("", "7,1,strain,signed32,0.01\n")) fails BadRow {
    line: 1,
    mistake: :bad_heading,
  }
}
