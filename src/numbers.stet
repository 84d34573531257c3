// Follows one stream's sequence numbers, to find the records that are missing.
import ./hole { Gap, Hole }
import ./message { Header }

// A message that starts any further ahead is taken for a restart.
const max_jump = 100_000_000

// A restart closes the stream's holes, which leaves these gaps.
pub data Reset { expected: u32, sequence: u32, gaps: List<Gap> }

pub type Numbers {
  pub readonly expected: u32,
  pub readonly expected_since: u32,     // the export time of the message that set `expected`
  pub readonly holes: List<Hole> = [],  // oldest first
}

pub fn Numbers.new(first: Header) -> Numbers {
  Numbers { expected: first.sequence, expected_since: first.export_time }
}

// Takes in a message that wrote `count` readings. Returns none unless the logger has restarted.
pub fn Numbers.cover(
  edit self,
  header: Header,
  count: Size,
  window: Duration,
  now: MonotonicTime,
) -> Reset? {
  ahead = header.sequence -% @expected
  if ahead <= max_jump {
    skipped = Gap { first: @expected, count: ahead, from: @expected_since, to: header.export_time }
    if ahead > 0 { @holes.push(Hole.new(skipped, now)) }
    @expect_after(header, count)
    return none
  }

  // This tests each hole's age itself, so the answer doesn't depend on when `close_due` runs.
  late_for = @holes.find_last_where(
    hole => hole.holds(header.sequence, count) and is_open(hole, window, now)
  )
  if late_for is some(at) {
    @holes[at].fill(header.sequence, count)
    return none
  }

  reset = Reset { expected: @expected, sequence: header.sequence, gaps: @close_all() }
  @expect_after(header, count)
  reset
}

fn Numbers.expect_after(edit self, header: Header, count: Size) {
  @expected = header.sequence +% u32.wrap(count)
  @expected_since = header.export_time
}

fn is_open(hole: Hole, window: Duration, now: MonotonicTime) -> Bool {
  now - hole.opened_at < window
}

// Closes the holes whose window has passed, and returns their gaps.
pub fn Numbers.close_due(edit self, window: Duration, now: MonotonicTime) -> List<Gap> {
  due = @holes.find_where(hole => is_open(hole, window, now)) else @holes.size
  if due == 0 { return [] }

  // The open ones move to a list of their own size, so a burst of holes gives its memory back.
  open = @holes.split_off(due)
  gaps = @close_all()
  @holes = open
  gaps
}

pub fn Numbers.close_all(edit self) -> List<Gap> {
  replace(edit @holes, []).flat_map(hole => hole.gaps())
}
