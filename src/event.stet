// What's logged about a stream. README.md describes the lines.
import json
import ./hole { Gap }
import ./origin { StreamId }
import ./values

pub data Totals { readings: Int = 0, missing: Int = 0, duplicate: Int = 0, reset: Int = 0 }

pub type Kind = gap(Gap) | reset(expected: u32, sequence: u32) | silent | resumed | stream(Totals)

pub data Event { stream: StreamId, kind: Kind }

// Forged jumps could take `missing` past 64 bits within weeks, so totals stop there.
pub fn Totals.add(edit self, kind: Kind) {
  match kind {
    :gap(gap) => @missing = @missing.saturating_add(gap.count)
    :reset(_, _) => @reset = @reset.saturating_add(1)
    :silent | :resumed | :stream(_) => {}
  }
}

pub fn Totals.add_readings(edit self, count: Size) { @readings = @readings.saturating_add(count) }

pub fn Totals.add_duplicate(edit self) { @duplicate = @duplicate.saturating_add(1) }

pub fn Event.line(self) -> Text {
  members = json.object()
    .put("exporter", @stream.origin.exporter())
    .put("collector", "{@stream.origin.collector}")
    .put("domain", @stream.domain)
  (word, all) = match @kind {
    :gap(gap) => (
      "gap",
      members
        .put("first", gap.first)
        .put("count", gap.count)
        .put("from", values.seconds_text(gap.from))
        .put("to", values.seconds_text(gap.to)),
    )
    :reset(expected, sequence) =>
      ("reset", members.put("expected", expected).put("sequence", sequence))
    :silent => ("silent", members)
    :resumed => ("resumed", members)
    :stream(totals) => (
      "stream",
      members
        .put("readings", totals.readings)
        .put("missing", totals.missing)
        .put("duplicate", totals.duplicate)
        .put("reset", totals.reset),
    )
  }

  "{word} {all.finish()}"
}
