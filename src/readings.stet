// Writes each record as a reading, which is one line of JSON. README.md describes the format.
import codec
import json
import time
import ./decoder { Decoded }
import ./dictionary { Definition, Dictionary }
import ./message { Header }
import ./problem { Problem }
import ./records { Record }
import ./template { Element }
import ./udp { Session }
import ./values

const padding_octets: Element = Element { enterprise: 0, id: 210 }

pub data Readings { lines: Text = "", count: Size = 0, problems: List<Problem> = [] }

// How one field of a template is written. The key is its label as a JSON string.
data Column { position: Size, key: Text, definition: read Definition? }

pub fn of(decoded: Decoded, session: Session, received: Moment, fields: Dictionary) -> Readings {
  claim never panics
  claim terminates

  origin = origin_members(decoded.header, session, received)
  var readings = Readings {}
  for set in decoded.data_sets {
    contents = set.contents else continue

    // All of a set's records have the same fields.
    columns = columns_of(contents.records.first() else continue, fields)
    for record in contents.records {
      readings.lines.add("\{{origin},\"template\":{set.id},")
      readings.add_values(record, columns, decoded.header.export_time)
      readings.lines.add("}\n")
      readings.count += 1
    }
  }

  readings
}

// Returns the members that all of a message's readings begin with.
fn origin_members(header: Header, session: Session, received: Moment) -> Text {
  var members = ""
  add_member(edit members, `"received"`, json.quote(time.format_ms(received)))
  add_member(edit members, `"exported"`, json.quote(values.seconds_text(header.export_time)))
  add_member(edit members, `"exporter"`, json.quote("{session.exporter}"))
  add_member(edit members, `"collector"`, json.quote("{session.collector}"))
  add_member(edit members, `"domain"`, "{header.domain}")
  add_member(edit members, `"sequence"`, "{header.sequence}")
  members
}

fn columns_of(record: Record, fields: Dictionary) -> List<Column> {
  from fields
  claim every column in result { column.position < record.values.size }

  var columns = List<Column>(), times_seen = Map<Element, Int>()
  for position, value in record.values {
    element = value.element
    if element == padding_octets { continue }
    definition = fields.get(element)
    name = if definition is some(known) {
      copy known.name
    } else {
      "{element.enterprise}/{element.id}"
    }

    // A template may repeat a field, but a JSON object shouldn't repeat a key.
    times_seen.increment(element)
    label = if times_seen[element] == 1 { name } else { "{name}#{times_seen[element]}" }
    columns.push(Column { position, key: json.quote(label), definition })
  }

  columns
}

// What can't be decoded goes under "raw", so that it's kept but can't pass for a measurement.
fn Readings.add_values(edit self, record: Record, columns: [Column], export_time: u32) {
  proved require every column in columns { column.position < record.values.size }

  var decoded = "", raw = ""
  for column in columns {
    bytes = record.values[column.position].bytes
    if column.definition is some(known)
        and values.to_json(known.data_type, known.factor, bytes, export_time) is some(text) {
      add_member(edit decoded, column.key, text)
    } else {
      add_member(edit raw, column.key, json.quote(codec.hex(bytes)))
      @problems.push(if column.definition is none { :unknown_field } else { :bad_value })
    }
  }

  @lines.add("\"values\":\{{decoded}}")
  if not raw.is_empty() { @lines.add(",\"raw\":\{{raw}}") }
}

fn add_member(edit members: Text, key: Str, value: Str) {
  if not members.is_empty() { members.push(',') }
  members.add("{key}:{value}")
}
