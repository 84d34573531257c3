// A run of sequence numbers that a stream skipped, which late messages may fill.

// `count` numbers from `first`, modulo 2^32. `from` and `to` are the export times on either side.
pub data Gap { first: u32, count: u32, from: u32, to: u32 }

// A part of a hole, counted from its first number. It stops just before `end`.
data Part { start: u32, end: u32 }

// A hole keeps its whole range however much is filled. What's left is only worked out as it closes,
// so filling takes no longer when it's in many pieces.
pub type Hole {
  pub readonly skipped: Gap,
  pub readonly opened_at: MonotonicTime,
  filled: List<Part> = [],
}
  claim every part in @filled { part.start < part.end <= @skipped.count }

pub fn Hole.new(skipped: Gap, now: MonotonicTime) -> Hole { Hole { skipped, opened_at: now } }

// Whether all of `count` numbers from `first` lie in this hole.
pub fn Hole.holds(self, first: u32, count: Size) -> Bool {
  claim result == (distance(@skipped.first, first) + count <= @skipped.count)

  Int(first -% @skipped.first) + count <= @skipped.count
}

pub fn Hole.fill(edit self, first: u32, count: Size) {
  proved require count > 0 and @holds(first, count)
  claim every number: u32 {
    @lacks(number) == ((old self).lacks(number) and distance(first, number) >= count)
  }

  start = first -% @skipped.first
  @filled.push(Part { start, end: start + u32(count) })
}

// Returns each unbroken stretch that's still unfilled, in order.
pub fn Hole.gaps(self) -> List<Gap> {
  claim every number: u32 {
    result.count(gap => gap.has(number)) == if @lacks(number) { 1 } else { 0 }
  }

  parts = @filled.sorted_by(part => part.start)
  var gaps = List<Gap>(), reached: u32 = 0
  for done, part in parts {
    // The gaps so far are what's unfilled before `reached`.
    invariant reached <= @skipped.count
    invariant every earlier in parts[..done] { earlier.end <= reached }
    invariant every number: u32 {
      gaps.count(gap => gap.has(number))
        == if @lacks(number) and distance(@skipped.first, number) < reached { 1 } else { 0 }
    }

    if reached < part.start { gaps.push(@gap_between(reached, part.start)) }
    reached = max(reached, part.end)
  }

  if reached < @skipped.count { gaps.push(@gap_between(reached, @skipped.count)) }
  gaps
}

fn Hole.gap_between(self, start: u32, end: u32) -> Gap {
  Gap { ..@skipped, first: @skipped.first +% start, count: end - start }
}

// What follows is README.md's terms, for the claims here and in other modules.

// How far `number` is ahead of `first`, modulo 2^32.
pub spec fn distance(first: Int, number: Int) -> Int {
  if number >= first { number - first } else { number - first + 4_294_967_296 }
}

pub spec fn Gap.has(self, number: u32) -> Bool { distance(@first, number) < @count }

// Whether the number was skipped, and no late message has covered it.
pub spec fn Hole.lacks(self, number: u32) -> Bool {
  at = distance(@skipped.first, number)
  at < @skipped.count and every part in @filled { at < part.start or part.end <= at }
}
