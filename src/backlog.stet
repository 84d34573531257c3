// Holds the log's lines until it can take them, and spreads a burst of them over time. Written all
// at once, they'd keep datagrams waiting.
import ./event { Event }

const batch_size = 1000
const pause = 10ms

// How soon a log that had no room is tried again.
pub const retry_interval = 1ms

// That's more than every hole and stream can come to at once.
const max_waiting = 500_000

// An event is only made into text in its turn, since that takes most of the time.
pub type Line = event(Event) | counts(Text) | note(Text)

fn Line.text(self) -> Text {
  match self {
    :event(event) => event.line()
    :counts(totals) => "counts {totals}"
    :note(text) => text
  }
}

// What the log did with some bytes. One that failed may still have taken part of them.
pub type Outcome = took(Size) | failed

// What's left to write of the line in hand, and how many lines are lost if it never is.
type Rest { bytes: List<u8> = [], lines: Int = 0, is_begun: Bool = false }

// How an attempt to write the rest of a line ended.
type Attempt = written | no_room | failed

// Lines are written in batches, with a pause after each.
type Pace = batch(left: Size) | pause(until: MonotonicTime)

// The log gets turns between datagrams, and each is either `write_due` or `give_way`.
pub type Backlog {
  waiting: Deque<Line> = Deque(),

  // Any more lines than this are written without a pause, or dropped if the log won't take them.
  limit: Size,
  rest: Rest = Rest {},
  dropped: Int = 0,                       // the lines that no notice has counted yet
  pub readonly is_held_up: Bool = false,  // whether the last turn left a line that was due
  pace: Pace = :batch(batch_size),
}

pub fn Backlog.new(limit: Size = max_waiting) -> Backlog { Backlog { limit } }

pub fn Backlog.add(edit self, take line: Line) { @waiting.push_back(line) }

pub fn Backlog.keep_only_last(edit self) { @drop_oldest(1) }

// Writes as much of what's due as the log takes, oldest first.
pub fn Backlog.write_due(edit self, clock: fn() -> MonotonicTime, write: fn([u8]) -> Outcome) {
  @begin_turn(clock)
  var attempt = Attempt.written
  while attempt is :written and @take_up_due_line() { attempt = @write_rest(write) }
  @end_turn(is_held_up: attempt is :no_room, clock)
}

// Writes nothing in this turn. What's due is held up, as it is when the log has no room.
pub fn Backlog.give_way(edit self, clock: fn() -> MonotonicTime) {
  @begin_turn(clock)
  is_held_up = @take_up_due_line()
  @end_turn(is_held_up, clock)
}

fn Backlog.begin_turn(edit self, clock: fn() -> MonotonicTime) {
  if @pace is :pause(until) and clock() >= until { @pace = :batch(batch_size) }
}

fn Backlog.end_turn(edit self, is_held_up: Bool, clock: fn() -> MonotonicTime) {
  @is_held_up = is_held_up
  if is_held_up { @drop_oldest(@limit) }

  // The pause is timed from when a batch has been written, so that datagrams get their turn however
  // long that took.
  if @pace is :batch(0) { @pace = :pause(clock() + pause) }
}

// Makes the next line the one in hand, if there's none and it's due. Returns whether there's one.
fn Backlog.take_up_due_line(edit self) -> Bool {
  if not @rest.bytes.is_empty() { return true }

  left = if @pace is :batch(count) { count } else { 0 }
  if left == 0 and @waiting.size <= @limit { return false }

  @rest = @next_line() else return false
  if left > 0 { @pace = :batch(left - 1) }
  true
}

// Returns when the next turn should be, or none if no line is waiting.
pub fn Backlog.next_write(self, now: MonotonicTime) -> MonotonicTime? {
  if @is_held_up { return now + retry_interval }
  if @waiting.is_empty() { return none }
  if @pace is :pause(until) { until } else { now }
}

// Writes as much as the log takes, with no pause. Returns false if it has no room for it all.
pub fn Backlog.write_all(edit self, write: fn([u8]) -> Outcome) -> Bool {
  loop {
    if @rest.bytes.is_empty() { @rest = @next_line() else return true }
    match @write_rest(write) {
      :written => {}
      :no_room => return false
      :failed => return true
    }
  }
}

// Writes more of a line that the log has only part of. Returns false if it has no room for it all.
// This isn't a turn, so a log that was held up still is.
pub fn Backlog.end_line(edit self, write: fn([u8]) -> Outcome) -> Bool {
  if not @rest.is_begun { return true }

  @write_rest(write) is not :no_room
}

fn Backlog.write_rest(edit self, write: fn([u8]) -> Outcome) -> Attempt {
  :took(count) = write(@rest.bytes) else {
    @add_dropped(@rest.lines)
    @drop_oldest(0)

    // The line may have been cut short, so whatever comes next has to start a new one.
    @rest = Rest { bytes: ['\n'], is_begun: true }
    return :failed
  }

  if count >= @rest.bytes.size {
    @rest = Rest {}
    return :written
  }

  if count > 0 {
    @rest.bytes.remove_range(0, count)
    @rest.is_begun = true
  }

  :no_room
}

// A notice stands just where its lines would have been.
fn Backlog.next_line(edit self) -> Rest? {
  if @dropped > 0 {
    notice = "({@dropped} lines weren't written: standard error failed, or wasn't read in time)\n"
    return Rest { bytes: notice.into_bytes(), lines: replace(edit @dropped, 0) }
  }

  line = try @waiting.pop_front()
  Rest { bytes: "{line.text()}\n".into_bytes(), lines: 1 }
}

fn Backlog.drop_oldest(edit self, keep: Size) {
  while @waiting.size > keep {
    @waiting.pop_front()
    @add_dropped(1)
  }
}

fn Backlog.add_dropped(edit self, lines: Int) { @dropped = @dropped.saturating_add(lines) }
