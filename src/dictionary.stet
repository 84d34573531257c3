// The names, types and scale factors of fields, from the engineers' CSV file.
import csv
import ./scale { Scale }
import ./template { Element }
import ./values { DataType }

pub data Definition { name: Text, data_type: DataType, factor: Scale }

pub type Dictionary { definitions: Map<Element, Definition> }

// The standard elements that say when a reading was taken.
table Standard                  | id: u16 | label: Str                    | data_type: DataType {
  observation_time_seconds      | 322     | "observationTimeSeconds"      | :seconds
  observation_time_milliseconds | 323     | "observationTimeMilliseconds" | :milliseconds
  observation_time_microseconds | 324     | "observationTimeMicroseconds" | :microseconds
  observation_time_nanoseconds  | 325     | "observationTimeNanoseconds"  | :nanoseconds
}

// On the wire, an id's top bit says whether an enterprise number follows.
type ElementId = u16 where it <= 32_767

data Row { enterprise: u32, id: ElementId, name: Text, data_type: Text, scale: Text }
Row is csv.Csv { data_type as "type" }

pub table Mistake  | reason: Literal {
  bad_heading      | "the first line has to name the columns enterprise, id, name, type and scale"
  bad_name         | "a name can't be blank, or contain / or #"
  repeated_name    | "another field has that name"
  repeated_element | "another field has that enterprise and id"
  unknown_type     | "the type isn't one of IPFIX's, such as signed32, float64 or string"
  bad_scale        | "the scale has to be a number other than 0, or blank"
  needless_scale   | "only a number can have a scale"
}

pub data BadRow { line: Int, mistake: Mistake }

BadRow is Shown {
  fn text(self) -> LogLine { "line {@line}: {@mistake.reason}" }
}

pub fn parse(text: Str) -> Dictionary {
  var definitions = Map.of(
    Standard.all,
    standard => (
      Element { enterprise: 0, id: standard.id },
      Definition { name: standard.label, data_type: standard.data_type, factor: scale.unscaled },
    ),
  )
  var names = Set.of(Standard.all.map(standard => copy standard.label))
  var reader = csv.named_reader(text, ',')
  reader.rename_columns(name => name.trim().lower_ascii())
  if not csv.column_names<Row>().all(column => reader.names.has(column)) {
    fail BadRow { line: 1, mistake: :bad_heading }
  }

  while reader.next() {
    line = reader.line
    row = reader.decode<Row>(csv.RecordOptions { trim_cells: true })
    definition = row.definition() catch mistake { fail BadRow { line, mistake } }
    element = Element { enterprise: row.enterprise, id: row.id }
    if definitions.has(element) { fail BadRow { line, mistake: :repeated_element } }
    if not names.add(row.name) { fail BadRow { line, mistake: :repeated_name } }
    definitions[element] = definition
  }

  Dictionary { definitions }
}

fn Row.definition(self) -> Definition fails Mistake {
  // The output uses / in the labels of unknown fields, and # in those of repeated ones.
  if @name.is_blank() or @name.has('/') or @name.has('#') { fail :bad_name }
  data_type = DataType.all.first_where(known => known.label == @data_type) else fail :unknown_type
  if @scale.is_empty() {
    return Definition { name: @name, data_type, factor: scale.unscaled }
  }

  if not data_type.is_number { fail :needless_scale }
  Definition { name: @name, data_type, factor: scale.parse(@scale) else fail :bad_scale }
}

pub fn Dictionary.get(self, element: Element) -> read Definition? { @definitions.get(element) }
