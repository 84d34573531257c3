// Counts what has arrived since the collector started, and what went wrong with it.
import json
import ./event { Kind, Totals }
import ./problem { Problem }

pub type Counts {
  datagrams: Int = 0,
  streams: Totals = Totals {},  // the sums over all streams, even the untracked and the forgotten
  problems: Map<Problem, Int> = Map(),
  seen_since_report: Set<Problem> = Set(),
}

pub fn Counts.new() -> Counts { Counts {} }

pub fn Counts.total(self, problem: Problem) -> Int { @problems.get(problem) else 0 }

// Whether each total has gone up from `before` by the number of times that it's in `added`.
pub spec fn Counts.has_added(self, before: Counts, added: [Problem]) -> Bool {
  every problem: Problem {
    @total(problem) == min(before.total(problem) + added.count_of(problem), Int.max_value())
  }
}

pub fn Counts.add_datagram(edit self) { @datagrams += 1 }

// Unlike a stream's own total, this doesn't stop at the largest Int, which is centuries away.
pub fn Counts.add_readings(edit self, count: Size) { @streams.readings += count }

pub fn Counts.add_duplicate(edit self) { @streams.add_duplicate() }

pub fn Counts.add_event(edit self, kind: Kind) { @streams.add(kind) }

// Returns true for the first problem of its kind since the last report. Only that one is logged, so
// a faulty logger can't flood the log.
pub fn Counts.add_problem(edit self, problem: Problem) -> Bool {
  claim @has_added(old self, [problem])

  @problems.increment(problem)
  @seen_since_report.add(problem)
}

// Returns the totals as JSON. `lost` is how many datagrams the system dropped, if it says.
pub fn Counts.report(edit self, lost: Int?) -> Text {
  claim @has_added(old self, [])

  @seen_since_report.clear()
  var totals =
    json.object().put("datagrams", @datagrams).put("lost", lost).put("readings", @streams.readings)
  for problem in Problem.all { totals = totals.put(problem.name, @total(problem)) }

  totals
    .put("duplicate", @streams.duplicate)
    .put("missing", @streams.missing)
    .put("reset", @streams.reset)
    .finish()
}
