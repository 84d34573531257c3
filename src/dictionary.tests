const heading = "enterprise,id,name,type,scale\n"

test "a field is found by its enterprise and its id together" {
  fields = parse("{heading}7,1,strain,signed32,0.01\n8,1,gauge,string,\n")
  expect fields.get(Element { enterprise: 7, id: 1 })
    == Definition { name: "strain", data_type: :signed32, factor: try scale.parse("0.01") }
  expect fields.get(Element { enterprise: 8, id: 1 })
    == Definition { name: "gauge", data_type: :string, factor: scale.unscaled }
  expect fields.get(Element { enterprise: 0, id: 1 }) is none
}

test "observation times are built in, and other standard elements can be added" {
  fields = parse("{heading}0,138,observationPointId,unsigned64,\n")
  expect fields.get(Element { enterprise: 0, id: 323 })?.data_type == :milliseconds
  expect fields.get(Element { enterprise: 0, id: 138 })?.data_type == :unsigned64
}

test "a spreadsheet's file is read, with its own order, spaces and extra columns" {
  fields = parse("\u{feff}Name, Type, Scale, ID, Enterprise, Note\r\nµε, signed16, 2, 1, 7, a\r\n")
  expect fields.get(Element { enterprise: 7, id: 1 })?.name == "µε"
}

test "a mistake is refused, with its line" {
  (row, mistake) = each(
    ("7,2,,signed32,", Mistake.bad_name),
    ("7,2,7/3,signed32,", Mistake.bad_name),
    ("7,2,strain#2,signed32,", Mistake.bad_name),
    ("7,2,strain,signed32,", Mistake.repeated_name),
    ("7,2,observationTimeSeconds,signed32,", Mistake.repeated_name),
    ("7,1,other,signed32,", Mistake.repeated_element),
    ("0,323,other,signed32,", Mistake.repeated_element),
    ("7,2,other,int,", Mistake.unknown_type),
    ("7,2,other,signed32,0", Mistake.bad_scale),
    ("7,2,other,string,2", Mistake.needless_scale),
  )
  expect parse("{heading}7,1,strain,signed32,1\n{row}\n") fails BadRow { line: 3, mistake }
}

test "an id or an enterprise that can't be sent is refused" {
  row = each("7,32768,strain,signed32,", "4294967296,1,strain,signed32,", "-1,1,strain,signed32,")
  expect parse("{heading}{row}\n") fails csv.RecordError { line: 2, .. }
}

test "a misspelled scale column doesn't leave readings unscaled" {
  expect parse("enterprise,id,name,type,scael\n7,1,strain,signed32,0.01\n") fails BadRow {
    line: 1,
    mistake: :bad_heading,
  }
}

test "a file with no heading isn't taken for one with no fields" {
  expect parse(each("", "7,1,strain,signed32,0.01\n")) fails BadRow {
    line: 1,
    mistake: :bad_heading,
  }
}
