// Holds the log's lines until it can take them, and spreads a burst of them over time. Written all
// at once, they'd keep datagrams waiting.
import ./event { Event }

const batch_size = 1000
const pause = 10ms

// How soon a log that had no room is tried again.
pub const retry_interval = 1ms

// That's more than every hole and stream can come to at once.
const max_waiting = 500_000

// An event is only made into text in its turn, since that takes most of the time.
pub type Line = event(Event) | counts(Text) | note(Text)

fn Line.text(self) -> Text {
  match self {
    :event(event) => event.line()
    :counts(totals) => "counts {totals}"
    :note(text) => text
  }
}

// What the log did with some bytes. One that failed may still have taken part of them.
pub type Outcome = took(Size) | failed

// What's left to write of a line, and how many lines are lost if it never is.
type Rest { bytes: List<u8> = [], lines: Int = 0, is_begun: Bool = false }

pub type Backlog {
  waiting: Deque<Line> = Deque(),

  // Any more lines than this are written without a pause, or dropped if the log won't take them.
  limit: Size,
  rest: Rest = Rest {},
  dropped: Int = 0,                       // the lines that no notice has counted yet
  pub readonly is_held_up: Bool = false,  // whether the log had no room for the last write
  left_in_batch: Size = 0,
  pause_ends: MonotonicTime = MonotonicTime.distant_past(),
}

pub fn Backlog.new(limit: Size = max_waiting) -> Backlog { Backlog { limit } }

pub fn Backlog.add(edit self, take line: Line) { @waiting.push_back(line) }

pub fn Backlog.keep_only_last(edit self) { @drop_oldest(1) }

// Writes as much of what's due as the log takes, oldest first. Returns true if that ended a batch.
pub fn Backlog.write_due(edit self, now: MonotonicTime, write: fn([u8]) -> Outcome) -> Bool {
  if @left_in_batch == 0 and now >= @pause_ends { @left_in_batch = batch_size }

  was_in_batch = @left_in_batch > 0
  while @write_rest(write) and (@left_in_batch > 0 or @waiting.size > @limit) {
    @rest = @next_line() else break
    if @left_in_batch > 0 { @left_in_batch -= 1 }
  }

  if @is_held_up { @drop_oldest(@limit) }
  was_in_batch and @left_in_batch == 0
}

// Writes as much as the log takes, with no pause.
pub fn Backlog.write_all(edit self, write: fn([u8]) -> Outcome) {
  while @write_rest(write) { @rest = @next_line() else break }
}

// The pause is timed from when a batch has been written, so that datagrams get their turn however
// long that took.
pub fn Backlog.begin_pause(edit self, now: MonotonicTime) { @pause_ends = now + pause }

// Returns when to write again, or none if no line is waiting.
pub fn Backlog.next_write(self, now: MonotonicTime) -> MonotonicTime? {
  if @is_held_up { now + retry_interval } else if @waiting.is_empty() { none } else { @pause_ends }
}

// Writes more of a line that the log has only part of. Returns false if it has no room for it all.
pub fn Backlog.end_line(edit self, write: fn([u8]) -> Outcome) -> Bool {
  not @rest.is_begun or @write_rest(write) or not @is_held_up
}

// Returns whether the log is ready for another line.
fn Backlog.write_rest(edit self, write: fn([u8]) -> Outcome) -> Bool {
  if @rest.bytes.is_empty() { return true }

  :took(count) = write(@rest.bytes) else {
    @add_dropped(@rest.lines)
    @drop_oldest(0)

    // The line may have been cut short, so whatever comes next has to start a new one.
    @rest = Rest { bytes: ['\n'], is_begun: true }
    @is_held_up = false
    return false
  }

  @is_held_up = count < @rest.bytes.size
  if not @is_held_up {
    @rest = Rest {}
  } else if count > 0 {
    @rest.bytes.remove_range(0, count)
    @rest.is_begun = true
  }

  not @is_held_up
}

// A notice stands just where its lines would have been.
fn Backlog.next_line(edit self) -> Rest? {
  if @dropped > 0 {
    notice = "({@dropped} lines weren't written: standard error failed, or wasn't read in time)\n"
    return Rest { bytes: notice.into_bytes(), lines: replace(edit @dropped, 0) }
  }

  line = try @waiting.pop_front()
  Rest { bytes: "{line.text()}\n".into_bytes(), lines: 1 }
}

fn Backlog.drop_oldest(edit self, keep: Size) {
  while @waiting.size > keep {
    @waiting.pop_front()
    @add_dropped(1)
  }
}

fn Backlog.add_dropped(edit self, lines: Int) { @dropped = @dropped.saturating_add(lines) }
