// The ways in which something that a logger sent can go unused. Each is counted under its name.

pub table Problem   | description: Literal {
  malformed         | "discarded a malformed message"
  overrun           | "discarded a message's data, as a record overruns its set"
  no_template       | "dropped a data set that has no live template"
  nonzero_padding   | "dropped the end of a data set, which is too short for a record and isn't zeros"
  unusable_template | "skipped an options template, or one whose records would be empty"
  over_quota        | "didn't keep a template, as there's no room for it"
  withdrawal        | "ignored a template withdrawal, which isn't allowed over UDP"
  reserved_set      | "skipped a set with a reserved id"
  unknown_field     | "wrote a value raw, as its field isn't in the fields file"
  bad_value         | "wrote a value raw, as it isn't valid for its field's type"
  untracked         | "decoded a datagram without following it, as there's no room to"
}
