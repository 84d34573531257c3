fn numbered(first: Int, count: Size) -> List<Line> {
  List.filled_by(count, at => Line.counts("{first + at}"))
}

test "lines are due at once and in order, with a pause of 10 ms after each thousand" {
  start = Clock.monotonic()
  var backlog = Backlog.new()
  backlog.add(:counts("0"))
  expect backlog.take_due(start) == numbered(0, 1) and backlog.next_batch() is none

  for line in numbered(1, 2000) { backlog.add(line) }
  expect backlog.take_due(start + 1ms) == numbered(1, 999)

  // The pause is as long after a slow write.
  backlog.note_written(start + 50ms)
  expect backlog.take_due(start + 59ms).is_empty() and backlog.next_batch() == start + 60ms
  expect backlog.take_due(start + 60ms) == numbered(1000, 1000)
  expect backlog.take_due(start + 1h) == numbered(2000, 1) and backlog.next_batch() is none
}

test "no more than 500,000 lines are left waiting" {
  var backlog = Backlog.new()
  for _ in 0..502_000 { backlog.add(:counts("")) }
  expect backlog.take_due(Clock.monotonic()).size == 2000
}
