import tasks

// A log that takes `room` more bytes. After that it fails if it's a disk, and otherwise waits.
type Sink { text: List<u8> = [], room: Size = 1 << 40, is_disk: Bool = false }

fn Sink.write(edit self, bytes: [u8]) -> Outcome {
  count = min(bytes.size, @room)
  @text.extend(bytes[..count])
  @room -= count
  if not @is_disk or count == bytes.size { return :took(count) }
  if @text.last() is some(last) and last != '\n' { @text.extend(" cut short") }
  :failed
}

fn Sink.lines(self) -> List<Text> { @text.utf8_lossy().lines().map(line => copy line) }

fn Backlog.add_numbered(edit self, first: Int, count: Size) {
  for line in numbered(first, count) { @add(:note(line)) }
}

fn numbered(first: Int, count: Size) -> List<Text> { List.filled_by(count, at => "<{first + at}>") }

// Returns the lines that a log with plenty of room gets.
fn Backlog.take_due(edit self, now: MonotonicTime) -> List<Text> {
  var sink = Sink {}
  @write_due(() => now, bytes => sink.write(bytes))
  sink.lines()
}

test "lines are due at once and in order, with a pause of 10 ms after each thousand" {
  start = Clock.monotonic()
  var backlog = Backlog.new()
  backlog.add_numbered(0, 1)
  expect backlog.take_due(start) == numbered(0, 1) and backlog.next_write(start) is none

  backlog.add_numbered(1, 2000)

  // The pause is as long after a slow write.
  var sink = Sink {}
  backlog.write_due(
    () => Clock.monotonic(),
    bytes => {
      if sink.text.is_empty() { _ = tasks.sleep(50ms) }
      sink.write(bytes)
    },
  )
  expect sink.lines() == numbered(1, 999)
  expect backlog.take_due(start + 59ms).is_empty() and backlog.next_write(start) == start + 60ms
  expect backlog.take_due(start + 60ms) == numbered(1000, 1000)
  expect backlog.take_due(start + 1h) == numbered(2000, 1) and backlog.next_write(start) is none
}

test "no more than 500,000 lines are left waiting" {
  var backlog = Backlog.new()
  backlog.add_numbered(0, 502_000)
  expect backlog.take_due(Clock.monotonic()).size == 2000
}

test "a log with no room is tried again soon, and only loses the lines beyond the limit" {
  now = Clock.monotonic()
  var backlog = Backlog.new(limit: 2)
  backlog.add_numbered(0, 6)
  backlog.write_due(() => now, _ => :took(0))
  expect backlog.next_write(now) == now + 1ms
  notice = "(3 lines weren't written: standard error failed, or wasn't read in time)"
  expect backlog.take_due(now) == ["<0>", notice, "<4>", "<5>"]
}

test "a log stays held up when a line is ended for a reading, until nothing is left to give way" {
  now = Clock.monotonic()
  more = each(0, 1)
  var backlog = Backlog.new(), sink = Sink { room: 1 }
  backlog.add_numbered(0, 1 + more)
  backlog.write_due(() => now, bytes => sink.write(bytes))
  sink.room = 99
  expect backlog.end_line(bytes => sink.write(bytes)) and sink.lines() == ["<0>"]
  expect backlog.is_held_up

  backlog.give_way(() => now)
  expect backlog.is_held_up == (more == 1) and backlog.take_due(now) == numbered(1, more)
}

type Few = Int where 0 <= it <= 5
type Room = Int where 0 <= it <= 99
type Step = add(Few) | write(Room, is_disk: Bool) | give_way | end_line(Room) | keep_only_last

test "each line is written whole and in order, or counted where it's missing" (steps: List<Step>) {
  now = Clock.monotonic()
  var backlog = Backlog.new(limit: 3), sink = Sink {}, added = 0
  for step in steps {
    match step {
      :add(count) => {
        backlog.add_numbered(added, count)
        added += count
      }
      :write(room, is_disk) => {
        sink = Sink { text: sink.text, room, is_disk }
        backlog.write_due(() => now, bytes => sink.write(bytes))
        expect backlog.waiting.size <= 3
      }
      :give_way => {
        backlog.give_way(() => now)
        expect backlog.waiting.size <= 3
      }
      :end_line(room) => {
        sink = Sink { text: sink.text, room }
        if backlog.end_line(bytes => sink.write(bytes)) { expect sink.text.last() is none | '\n' }
      }
      :keep_only_last => backlog.keep_only_last()
    }
  }

  sink = Sink { text: sink.text }
  expect backlog.write_all(bytes => sink.write(bytes))

  var reached = 0
  for line in sink.text.utf8_lossy().lines() {
    if line.ends_with(")") {
      reached += try line[1..].cut(' ').0.to_int()
    } else if not line.is_empty() and not line.ends_with(" cut short") {
      expect line == "<{reached}>"
      reached += 1
    }
  }

  expect reached == added
}
