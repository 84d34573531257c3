type Seconds = Int where 0 <= it <= 9
type Shift = Int where -20 <= it <= 20

fn clocks_at(start: Clocks, second: Int, shift: Int = 0) -> Clocks {
  Clocks { steady: start.steady + 1s * second, date: start.date + 1s * (second + shift) }
}

test "a datagram is timed exactly, or early if the date is set, but never before the last one" (
  until_arrival: Seconds,
  until_read: Seconds,
  shift: Shift,
  is_set_first: Bool,
) {
  start = Clocks { steady: Clock.monotonic(), date: Clock.now() }
  var arrivals = Arrivals.new(start)
  arrival = clocks_at(start, until_arrival, if is_set_first { shift } else { 0 })
  when_read = clocks_at(start, until_arrival + until_read, shift)
  timed = arrivals.note_read(arrival.date, start, when_read)
  expect start.steady <= timed <= arrival.steady and arrival.steady - timed <= 1s * shift.abs()

  // Once the socket has been empty, the new date is trusted.
  arrivals.note_empty(clocks_at(start, 20, shift))
  expect arrivals.read_up_to == start.steady + 20s
  later = clocks_at(start, 21, shift)
  last = clocks_at(start, 99, shift)
  expect arrivals.note_read(later.date, last, last) == later.steady and not arrivals.is_caught_up
  expect arrivals.note_read(none, last, last) == later.steady
}

test "a datagram that had to be waited for shows that the socket was empty" (shift: Shift) {
  start = Clocks { steady: Clock.monotonic(), date: Clock.now() }
  var arrivals = Arrivals.new(start)
  arrival = clocks_at(start, 2, shift)
  expect arrivals.note_read(arrival.date, clocks_at(start, 1, shift), arrival) == arrival.steady
  expect arrivals.is_caught_up
}
