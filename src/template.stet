// A template: the fields that a data record has, in order.

// Says what a field means. Enterprise 0 stands for IANA's standard elements.
pub data Element { enterprise: u32, id: u16 }

// On the wire, 65,535 stands for a variable length.
pub type FixedSize = u16 where 1 <= it < 65_535

// A variable-length value carries its own length in each record.
pub type Length = fixed(FixedSize) | variable

pub data Field { element: Element, length: Length }

// Every record takes at least one byte, so reading a set's records always comes to an end.
pub type Template { pub readonly fields: List<Field>, pub readonly min_record_size: Int }
  claim @fields.size >= 1
  claim @min_record_size == @fields.sum(field => field.min_size())

// The shortest variable-length value is just the byte that says its length is 0.
pub fn Field.min_size(self) -> FixedSize {
  // If this were any less, padding could be taken for a record that overruns.
  claim if @length is :fixed(size) { result == size }

  match @length {
    :fixed(size) => size
    :variable => 1
  }
}

// Returns none if there are no fields.
pub fn Template.of(take fields: List<Field>) -> Template? {
  if fields.is_empty() { return none }
  min_record_size = fields.sum(field => Int(field.min_size()))
  Template { fields, min_record_size }
}
