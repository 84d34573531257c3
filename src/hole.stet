// A run of sequence numbers that a stream skipped, which late messages may fill.

// `count` numbers from `first`, modulo 2^32. `from` and `to` are the export times on either side.
pub data Gap { first: u32, count: u32, from: u32, to: u32 }

// A part of a hole, counted from its first number. It stops just before `end`.
data Part { start: u32, end: u32 }

// A hole keeps its whole range however much is filled. What's left is only worked out as it closes,
// so filling takes no longer when it's in many pieces.
pub type Hole {
  pub readonly skipped: Gap,
  pub readonly opened_at: MonotonicTime,
  filled: List<Part> = [],
}

pub fn Hole.new(skipped: Gap, now: MonotonicTime) -> Hole { Hole { skipped, opened_at: now } }

// Whether all of `count` numbers from `first` lie in this hole.
pub fn Hole.holds(self, first: u32, count: Size) -> Bool {
  Int(first -% @skipped.first) + count <= @skipped.count
}

pub fn Hole.fill(edit self, first: u32, count: Size) {
  proved require @holds(first, count)

  start = first -% @skipped.first
  @filled.push(Part { start, end: start + u32(count) })
}

// Returns each unbroken stretch that's still unfilled, in order.
pub fn Hole.gaps(self) -> List<Gap> {
  var gaps = List<Gap>(), reached: u32 = 0
  for part in @filled.sorted_by(part => part.start) {
    if reached < part.start { gaps.push(@gap_between(reached, part.start)) }
    reached = max(reached, part.end)
  }

  if reached < @skipped.count { gaps.push(@gap_between(reached, @skipped.count)) }
  gaps
}

fn Hole.gap_between(self, start: u32, end: u32) -> Gap {
  Gap { ..@skipped, first: @skipped.first +% start, count: end - start }
}
