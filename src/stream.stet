// One stream's numbers, silence and totals. Its methods return what there is to log about it.
import ./event { Kind, Totals }
import ./hole { Gap }
import ./message { Header }
import ./numbers { Numbers }

pub type Stream {
  pub readonly numbers: Numbers,
  written_at: MonotonicTime,  // the time of its last reading, or else of its first message
  pub readonly is_silent: Bool = false,
  pub readonly totals: Totals = Totals {},
}

pub fn Stream.new(first: Header, now: MonotonicTime) -> Stream {
  Stream { numbers: Numbers.new(first), written_at: now }
}

pub spec fn Stream.progress(self) -> (Numbers, MonotonicTime, Bool) {
  (@numbers, @written_at, @is_silent)
}

pub fn Stream.add_duplicate(edit self) { @totals.add_duplicate() }

// A silence that ends before a sweep has noticed it is still logged.
pub fn Stream.add_readings(
  edit self,
  count: Size,
  silent_after: Duration,
  now: MonotonicTime,
) -> List<Kind> {
  var found = List<Kind>()
  if @falls_silent(silent_after, now) { found.push(:silent) }
  if @is_silent { found.push(:resumed) }
  @is_silent = false
  @written_at = now
  @totals.add_readings(count)
  found
}

// Returns true just once in each silence.
pub fn Stream.falls_silent(edit self, silent_after: Duration, now: MonotonicTime) -> Bool {
  if @is_silent or now - @written_at < silent_after { return false }
  @is_silent = true
  true
}

// Takes in the numbers of a message that wrote `count` readings.
pub fn Stream.cover(
  edit self,
  header: Header,
  count: Size,
  window: Duration,
  arrived_at: MonotonicTime,
  now: MonotonicTime,
) -> List<Kind> {
  proved require count > 0

  reset = @numbers.cover(header, count, window, arrived_at, now) else return []
  @tally(kinds_of(reset.gaps) + [:reset(reset.expected, reset.sequence)])
}

pub fn Stream.close_due(edit self, window: Duration, read_up_to: MonotonicTime) -> List<Kind> {
  @tally(kinds_of(@numbers.close_due(window, read_up_to)))
}

pub fn Stream.close_all(edit self) -> List<Kind> { @tally(kinds_of(@numbers.close_all())) }

fn kinds_of(gaps: [Gap]) -> List<Kind> { gaps.map(gap => Kind.gap(gap)) }

fn Stream.tally(edit self, take found: List<Kind>) -> List<Kind> {
  for kind in found { @totals.add(kind) }
  found
}
