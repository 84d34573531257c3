// Spreads a burst of log lines over time. Written all at once, they'd keep datagrams waiting, and
// would overflow the 1 MB that a server's log holds for its reader, which drops the rest.
import ./event { Event }

const batch_size = 1000
const pause = 10ms

// That's more than every hole and stream can come to at once. Any more are written without a pause.
const max_waiting = 500_000

// An event is only made into text in its turn, since that takes most of the time.
pub type Line = event(Event) | counts(Text)

pub fn Line.text(self) -> Text {
  match self {
    :event(event) => event.line()
    :counts(totals) => "counts {totals}"
  }
}

pub type Backlog {
  pub readonly waiting: Deque<Line> = Deque(),
  left_in_batch: Size = 0,
  pause_ends: MonotonicTime = MonotonicTime.distant_past(),
}

pub fn Backlog.new() -> Backlog { Backlog {} }

pub fn Backlog.add(edit self, take line: Line) { @waiting.push_back(line) }

// Returns the lines to write now, oldest first.
pub fn Backlog.take_due(edit self, now: MonotonicTime) -> List<Line> {
  if @left_in_batch == 0 and now >= @pause_ends { @left_in_batch = batch_size }

  var due = List<Line>()
  while @left_in_batch > 0 or @waiting.size > max_waiting {
    due.push(@waiting.pop_front() else break)
    if @left_in_batch > 0 { @left_in_batch -= 1 }
  }

  due
}

// The pause is timed from when a batch has been written, so that datagrams get their turn however
// long that took.
pub fn Backlog.note_written(edit self, now: MonotonicTime) {
  if @left_in_batch == 0 { @pause_ends = now + pause }
}

// Returns when more lines will be due, or none if there are no more.
pub fn Backlog.next_batch(self) -> MonotonicTime? {
  if @waiting.is_empty() { none } else { @pause_ends }
}
