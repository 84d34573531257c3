// Writes each record as a reading, which is one line of JSON. README.md describes the format.
import codec
import json
import time
import ./decoder { DataSet, Decoded }
import ./dictionary { Definition, Dictionary }
import ./message { Header }
import ./problem { Problem }
import ./records { Record, Value }
import ./template { Element }
import ./udp { Session }
import ./values

const padding_octets: Element = Element { enterprise: 0, id: 210 }

pub data Readings { lines: Text = "", count: Size = 0, problems: List<Problem> = [] }

// How one field of a template is written. The key is its label as a JSON string.
data Column { position: Size, key: Text, definition: read Definition? }

pub fn of(decoded: Decoded, session: Session, received: Moment, fields: Dictionary) -> Readings {
  claim never panics
  claim terminates

  // There's one line for each record, in order, and nothing else.
  spec sent = decoded.data_sets
  spec export_time = decoded.header.export_time
  claim result.lines
    == lines_of(sent, origin_members(decoded.header, session, received), fields, export_time)
  claim result.count == sent.sum(set => records_of(set).size)
  claim if result.count == 0 { result.lines.is_empty() }

  origin = origin_members(decoded.header, session, received)
  var readings = Readings {}
  for sets_done, set in decoded.data_sets {
    invariant readings.lines == lines_of(sent[..sets_done], origin, fields, export_time)
    invariant readings.count == sent[..sets_done].sum(earlier => records_of(earlier).size)

    contents = set.contents else continue

    // All of a set's records have the same fields, as Contents claims.
    columns = columns_of(contents.records.first() else continue, fields)
    spec before = readings
    for done, record in contents.records {
      invariant readings.lines
        == before.lines + contents.records[..done].flat_map(
          earlier => line_of(earlier, set.id, origin, fields, export_time)
        )
      invariant readings.count == before.count + done

      readings.lines.add("\{{origin},\"template\":{set.id},")
      readings.add_values(record, columns, decoded.header.export_time, proof_only(fields))
      readings.lines.add("}\n")
      readings.count += 1
    }
  }

  readings
}

// Returns the members that all of a message's readings begin with.
fn origin_members(header: Header, session: Session, received: Moment) -> Text {
  var members = ""
  add_member(edit members, `"received"`, json.quote(time.format_ms(received)))
  add_member(edit members, `"exported"`, json.quote(values.seconds_text(header.export_time)))
  add_member(edit members, `"exporter"`, json.quote("{session.exporter}"))
  add_member(edit members, `"collector"`, json.quote("{session.collector}"))
  add_member(edit members, `"domain"`, "{header.domain}")
  add_member(edit members, `"sequence"`, "{header.sequence}")
  members
}

fn columns_of(record: Record, fields: Dictionary) -> List<Column> {
  from fields
  claim are_columns_of(result, record.elements(), fields)

  var columns = List<Column>(), times_seen = Map<Element, Int>()
  for position, value in record.values {
    // `times_seen` counts the fields before this one.
    invariant every other: Element {
      other == padding_octets
        or (times_seen.get(other) else 0) == record.elements()[..position].count_of(other)
    }

    element = value.element
    if element == padding_octets { continue }
    definition = fields.get(element)
    name = if definition is some(known) {
      copy known.name
    } else {
      "{element.enterprise}/{element.id}"
    }

    // A template may repeat a field, but a JSON object shouldn't repeat a key.
    times_seen.increment(element)
    label = if times_seen[element] == 1 { name } else { "{name}#{times_seen[element]}" }
    columns.push(Column { position, key: json.quote(label), definition })
  }

  columns
}

// What can't be decoded goes under "raw", so that it's kept but can't pass for a measurement.
fn Readings.add_values(
  edit self,
  record: Record,
  columns: [Column],
  export_time: u32,
  fields: ProofOnly<Dictionary>,
) {
  proved require are_columns_of(columns, record.elements(), fields)
  claim @lines == old @lines + values_of(record, fields, export_time)
  claim @count == old @count

  var decoded = "", raw = ""
  spec positions = written_positions(record.elements())
  for done, column in columns {
    invariant decoded == members_of(record, positions[..done], fields, export_time, is_raw: false)
    invariant raw == members_of(record, positions[..done], fields, export_time, is_raw: true)

    bytes = record.values[column.position].bytes
    if column.definition is some(known)
        and values.to_json(known.data_type, known.factor, bytes, export_time) is some(text) {
      add_member(edit decoded, column.key, text)
    } else {
      add_member(edit raw, column.key, json.quote(codec.hex(bytes)))
      @problems.push(if column.definition is none { :unknown_field } else { :bad_value })
    }
  }

  @lines.add("\"values\":\{{decoded}}")
  if not raw.is_empty() { @lines.add(",\"raw\":\{{raw}}") }
}

fn add_member(edit members: Text, key: Str, value: Str) {
  if not members.is_empty() { members.push(',') }
  members.add("{key}:{value}")
}

// What follows is README.md's format, for the claims above.

spec fn records_of(set: DataSet) -> [Record] {
  contents = set.contents else return []
  contents.records
}

spec fn lines_of(sets: [DataSet], origin: [u8], fields: Dictionary, export_time: u32) -> [u8] {
  sets.flat_map(
    set => records_of(set).flat_map(record => line_of(record, set.id, origin, fields, export_time))
  )
}

spec fn line_of(
  record: Record,
  id: Int,
  origin: [u8],
  fields: Dictionary,
  export_time: u32,
) -> [u8] {
  "\{".bytes
    + origin
    + `,"template":`
    + signed_decimal(id)
    + ","
    + values_of(record, fields, export_time)
    + "}\n"
}

spec fn values_of(record: Record, fields: Dictionary, export_time: u32) -> [u8] {
  positions = written_positions(record.elements())
  decoded =
    `"values":{`.bytes + members_of(record, positions, fields, export_time, is_raw: false) + "}"
  raw = members_of(record, positions, fields, export_time, is_raw: true)
  if raw.is_empty() { decoded } else { decoded + `,"raw":{` + raw + "}" }
}

// Only IANA's paddingOctets is left out.
spec fn written_positions(elements: [Element]) -> [Int] {
  claim every at in result { 0 <= at < elements.size }

  last = elements.last() else return []
  earlier = written_positions(elements[..elements.size - 1])
  if last.enterprise == 0 and last.id == 210 { earlier } else { earlier + [elements.size - 1] }
}

// The values at these positions that are written raw, or else those that aren't.
spec fn members_of(
  record: Record,
  positions: [Int],
  fields: Dictionary,
  export_time: u32,
  is_raw: Bool,
) -> [u8] {
  at = positions.last() else return []
  earlier = members_of(record, positions[..positions.size - 1], fields, export_time, is_raw)
  value = record.values.get(at) else return earlier
  text = converted(value, fields, export_time)
  if (text is none) != is_raw { return earlier }
  written = if text is some(known) { known.bytes } else { json.quoted(codec.hex_of(value.bytes)) }
  (if earlier.is_empty() { earlier } else { earlier + "," })
    + key_at(record.elements(), at, fields)
    + ":"
    + written
}

// A value is converted with the type and the factor of its own field.
spec fn converted(value: Value, fields: Dictionary, export_time: u32) -> Text? {
  known = try fields.get(value.element)
  values.to_json(known.data_type, known.factor, value.bytes, export_time)
}

spec fn key_at(elements: [Element], at: Int, fields: Dictionary) -> [u8] {
  element = elements.get(at) else return []
  name = if fields.get(element) is some(known) {
    known.name.bytes
  } else {
    signed_decimal(element.enterprise) + "/" + signed_decimal(element.id)
  }

  repeats = elements[..at].count_of(element)
  json.quoted(if repeats == 0 { name } else { name + "#" + signed_decimal(repeats + 1) })
}

spec fn are_columns_of(columns: [Column], elements: [Element], fields: Dictionary) -> Bool {
  columns.map(column => Int(column.position)) == written_positions(elements)
    and every column in columns {
      column.position < elements.size
        and column.key == key_at(elements, column.position, fields)
        and column.definition == fields.get(elements[column.position])
    }
}
