// Works out when each datagram reached the machine, on the steady clock. The window is judged by
// that, so it doesn't matter how long a datagram then waits to be read.

// What the two clocks said at one time.
pub data Clocks { steady: MonotonicTime, date: Moment }

fn Clocks.steady_at(self, date: Moment) -> MonotonicTime { @steady + (date - @date) }

pub type Arrivals {
  // Every datagram that arrived before this has been read.
  pub readonly read_up_to: MonotonicTime,
  pub readonly is_caught_up: Bool = true,  // whether the last look found no datagram waiting
  last_empty: Clocks,
}

pub fn Arrivals.new(now: Clocks) -> Arrivals {
  Arrivals { read_up_to: now.steady, last_empty: now }
}

// Notes a time at which no datagram was waiting.
pub fn Arrivals.note_empty(edit self, then: Clocks) {
  @read_up_to = max(@read_up_to, then.steady)
  @is_caught_up = true
  @last_empty = then
}

// Returns when the datagram that has just been read arrived, given the date that the system put on
// it and when the wait for it began. Where that's in doubt, it's the earliest that it could be, so
// that no window is cut short.
pub fn Arrivals.note_read(edit self, dated: Moment?, began: Clocks, now: Clocks) -> MonotonicTime {
  claim result == @read_up_to and result >= old @read_up_to

  @is_caught_up = false
  date = dated else return @read_up_to

  // One that came during the wait for it had none ahead of it. In steady traffic no wait times out.
  if began.date <= date <= now.date { @note_empty(began) }

  // The date may have been set since the socket was last empty, before this arrived or after.
  earlier = min(@last_empty.steady_at(date), now.steady_at(date))
  @read_up_to = max(@read_up_to, min(earlier, now.steady))
  @read_up_to
}
