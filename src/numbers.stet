// Follows one stream's sequence numbers, to find the records that are missing.
import ./hole { Gap, Hole, distance }
import ./message { Header }

// A message that starts any further ahead is taken for a restart.
const max_jump = 100_000_000

// A restart closes the stream's holes, which leaves these gaps.
pub data Reset { expected: u32, sequence: u32, gaps: List<Gap> }

pub type Numbers {
  pub readonly expected: u32,
  pub readonly expected_since: u32,     // the export time of the message that set `expected`
  pub readonly holes: List<Hole> = [],  // oldest first
}

pub fn Numbers.new(first: Header) -> Numbers {
  Numbers { expected: first.sequence, expected_since: first.export_time }
}

// Takes in a message that wrote `count` readings. Returns none unless the logger has restarted.
pub fn Numbers.cover(
  edit self,
  header: Header,
  count: Size,
  window: Duration,
  arrived_at: MonotonicTime,
  now: MonotonicTime,
) -> Reset? {
  proved require count > 0

  // The three rules, in their order.
  spec skipped_count = distance(old @expected, header.sequence)
  spec is_ahead = skipped_count <= 100_000_000
  spec is_late = not is_ahead
    and any hole in old @holes { is_late_for(hole, header, count, window, arrived_at) }
  claim (result is none) == (is_ahead or is_late)
  claim if is_late {
    @expected == old @expected and @expected_since == old @expected_since
  } else {
    @expected == (header.sequence + count) % 4_294_967_296 and @expected_since == header.export_time
  }

  claim if is_ahead {
    every number: u32 {
      @owed(number)
        == (old self).owed(number)
          + if distance(old @expected, number) < skipped_count { 1 } else { 0 }
    }
  }

  claim if is_late {
    any at in 0..@holes.size {
      @holes == (old @holes).with_item_at(at, @holes[at])
        and is_late_for(@holes[at], header, count, window, arrived_at)
        and every number: u32 {
          @holes[at].lacks(number)
            == ((old @holes)[at].lacks(number) and distance(header.sequence, number) >= count)
        }
    }
  }

  claim if result is some(reset) {
    reset.expected == old @expected
      and reset.sequence == header.sequence
      and @holes.is_empty()
      and every number: u32 {
        reset.gaps.count(gap => gap.has(number)) == (old self).owed(number)
      }
  }

  ahead = header.sequence -% @expected
  if ahead <= max_jump {
    skipped = Gap { first: @expected, count: ahead, from: @expected_since, to: header.export_time }
    if ahead > 0 { @holes.push(Hole.new(skipped, now)) }
    @expect_after(header, count)
    return none
  }

  // This tests each hole's age itself, so the answer doesn't depend on when `close_due` runs.
  late_for = @holes.find_last_where(
    hole => hole.holds(header.sequence, count) and is_open(hole, window, arrived_at)
  )
  if late_for is some(at) {
    @holes[at].fill(header.sequence, count)
    return none
  }

  reset = Reset { expected: @expected, sequence: header.sequence, gaps: @close_all() }
  @expect_after(header, count)
  reset
}

fn Numbers.expect_after(edit self, header: Header, count: Size) {
  @expected = header.sequence +% u32.wrap(count)
  @expected_since = header.export_time
}

fn is_open(hole: Hole, window: Duration, at: MonotonicTime) -> Bool { at - hole.opened_at < window }

// Closes the holes whose late messages would all have been read by now, and returns their gaps.
pub fn Numbers.close_due(edit self, window: Duration, read_up_to: MonotonicTime) -> List<Gap> {
  claim every number: u32 {
    result.count(gap => gap.has(number)) + @owed(number) == (old self).owed(number)
  }

  // No hole closes early, and the oldest one that's left isn't due.
  claim every hole in old @holes { read_up_to - hole.opened_at >= window or @holes.has(hole) }
  claim if @holes.first() is some(oldest) { read_up_to - oldest.opened_at < window }

  due = @holes.find_where(hole => is_open(hole, window, read_up_to)) else @holes.size
  if due == 0 { return [] }

  // The open ones move to a list of their own size, so a burst of holes gives its memory back.
  open = @holes.split_off(due)
  gaps = @close_all()
  @holes = open
  gaps
}

pub fn Numbers.close_all(edit self) -> List<Gap> {
  claim @holes.is_empty()
  claim every number: u32 {
    result.count(gap => gap.has(number)) == (old self).owed(number)
  }

  replace(edit @holes, []).flat_map(hole => hole.gaps())
}

// What follows is README.md's terms, for the claims above.

// How many holes lack the number. It's only more than 1 if the numbers have gone all the way round.
pub spec fn Numbers.owed(self, number: u32) -> Int { @holes.count(hole => hole.lacks(number)) }

spec fn is_late_for(
  hole: Hole,
  header: Header,
  count: Int,
  window: Duration,
  arrived_at: MonotonicTime,
) -> Bool {
  arrived_at - hole.opened_at < window
    and distance(hole.skipped.first, header.sequence) + count <= hole.skipped.count
}
