import ./template { Field }

fn template_of(lengths: [Length]) -> Template {
  fields = lengths.map(length => Field { element: Element { enterprise: 1, id: 1 }, length })
  Template.of(fields) else panic("a test's template has fields")
}

// Returns the bytes of each value in each record.
fn values_in(lengths: [Length], body: [u8]) -> List<List<List<u8>>> {
  split(template_of(lengths), body).records.map(record => record.values.map(v => copy v.bytes))
}

test "fixed-length records follow one another" {
  expect values_in([:fixed(1), :fixed(2)], [1, 2, 3, 4, 5, 6]) == [[[1], [2, 3]], [[4], [5, 6]]]
  expect values_in([:fixed(1)], []).is_empty()
}

test "a variable-length value has a length of one byte, or of two after 255" {
  expect values_in([:variable, :fixed(1)], [2, 7, 8, 9, 0, 5]) == [[[7, 8], [9]], [[], [5]]]
  expect values_in([:variable], [255, 0, 1, 7, 255, 0, 0]) == [[[7]], [[]]]

  longest_short = List.filled(254, u8(7))
  long = List.filled(256, u8(8))
  expect values_in([:variable], concat([[254], longest_short, [255, 1, 0], long]))
    == [[longest_short], [long]]
}

test "what's too short for a record is padding" {
  contents = split(template_of([:variable, :fixed(3)]), [0, 1, 2, 3, 9, 9, 9])
  expect contents.records.size == 1 and contents.padding == [9, 9, 9]
}

test "a length that runs past the set is an overrun, even after good records" {
  last: List<u8> = each([3, 1, 1], [2, 1, 1], [255, 0], [255, 0, 2, 1], [255, 255, 255, 1])
  expect values_in([:variable, :fixed(1)], [1, 7, 8] + last) fails Overrun {}
}

test "values that are written with either kind of length read back" (
  values: List<(List<u8>, Bool)>,
) {
  var body = List<u8>()
  for (value, is_long) in values {
    if is_long or value.size >= 255 {
      body.push(255)
      body.put_be16(u16(value.size))
    } else {
      body.push(u8(value.size))
    }

    body.extend(value)
  }

  expect values_in([:variable], body).map(record => copy record[0]) == values.map(pair => pair.0)
}
