// The loop that reads each datagram, and does between them whatever has come due.
import io
import tasks
import ./arrivals { Arrivals, Clocks }
import ./collector { Collector }
import ./counts { Counts }
import ./store { Store }
import ./udp

const report_interval = 1m
const sweep_interval = 250ms

// One task owns all of this, and handles datagrams in the order that they arrive.
pub type Loop {
  collector: Collector,
  receiver: udp.Receiver,
  arrivals: Arrivals,
  next_sweep: MonotonicTime = MonotonicTime.distant_past(),
}

pub fn Loop.new(
  take collector: Collector,
  take receiver: udp.Receiver,
  arrivals: Arrivals,
) -> Loop {
  Loop { collector, receiver, arrivals }
}

// Runs until it's canceled, or the socket or the output fails.
pub fn Loop.serve(edit self) {
  // These two totals would take centuries to overflow.
  claim never panics except [Counts.add_datagram, Counts.add_readings]

  // Nothing that a datagram holds can make it give up.
  claim if fails { udp.Receiver.next failed _ or io.write_stdout failed _ }

  // Expired templates are cleared away after each interval, by the time as it is then.
  claim before Loop.collect_until {
    Store.remove_expired.calls.size == Loop.collect_until.calls.size
  }

  claim before Store.remove_expired(_, now) { last Clock.monotonic returned now }

  loop {
    @collect_until(Clock.monotonic() + report_interval) catch e {
      @collector.finish(@receiver.lost_count())
      fail e
    }

    if tasks.is_canceled() { break }
    @collector.report(@receiver.lost_count())
    @collector.remove_expired_templates(Clock.monotonic())
  }

  @collector.finish(@receiver.lost_count())
}

fn Loop.collect_until(edit self, deadline: MonotonicTime) {
  // Each datagram is handled once, before the next is received.
  claim before Collector.handle(_, session, bytes, _) {
    last udp.Receiver.next returned some(datagram)
      and datagram.session == session
      and datagram.bytes == bytes
  }

  // Its arrival is timed by the date that the system put on it.
  claim before Collector.handle(_, _, _, arrived_at) { last Arrivals.note_read returned arrived_at }
  claim before Arrivals.note_read(_, dated, _, _) {
    last udp.Receiver.next returned some(datagram) and datagram.dated == dated
  }

  claim before Collector.handle {
    Collector.handle.calls.size + 1
      == udp.Receiver.next.calls.count(call => call.result is some(some(_)))
  }

  claim Collector.handle.calls.size
    == udp.Receiver.next.calls.count(call => call.result is some(some(_)))

  // Yielding lets a shutdown be noticed even if there's always another datagram waiting.
  while tasks.yield_now() and Clock.monotonic() < deadline {
    until = min(deadline, @keep_up(Clock.monotonic()))
    before = read_clocks()

    // Given no time at all, it wouldn't look for a datagram, and the socket would seem empty.
    received = tasks.limit_waits(max(until - before.steady, 1ms), () => @receiver.next())
    if received is some(datagram) {
      arrived_at = @arrivals.note_read(datagram.dated, before, read_clocks())
      @collector.handle(datagram.session, datagram.bytes, arrived_at)
    } else {
      @arrivals.note_empty(before)
    }
  }
}

pub fn read_clocks() -> Clocks { Clocks { steady: Clock.monotonic(), date: Clock.now() } }

// Does what's due whether or not datagrams arrive, and returns when more will be.
fn Loop.keep_up(edit self, now: MonotonicTime) -> MonotonicTime {
  if now >= @next_sweep {
    @collector.sweep(@arrivals.read_up_to, now)
    @next_sweep = now + sweep_interval
  }

  @collector.logbook.take_turn(datagrams_may_be_waiting: not @arrivals.is_caught_up)
  min(@next_sweep, @collector.logbook.next_write() else @next_sweep)
}
