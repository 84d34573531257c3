const window = 10s

// A stream's numbers, and the time at which it gets its next message.
type Bench { numbers: Numbers, now: MonotonicTime }

fn Bench.new(sequence: u32) -> Bench {
  Bench {
    numbers: Numbers.new(Header { export_time: 0, sequence, domain: 1 }),
    now: Clock.monotonic(),
  }
}

fn Bench.send(edit self, sequence: u32, count: Size, export_time: u32 = 0) -> Reset? {
  @numbers.cover(Header { export_time, sequence, domain: 1 }, count, window, @now, @now)
}

fn gap(first: u32, count: u32) -> Gap { Gap { first, count, from: 0, to: 0 } }

test "a jump of up to 100,000,000 is a hole, and any more is a restart" {
  start = each(u32(0), u32(4_294_967_295))
  var bench = Bench.new(start)
  expect bench.send(start +% 100_000_000, 1) is none
  expect bench.send(start +% 200_000_002, 1) == Reset {
    expected: start +% 100_000_001,
    sequence: start +% 200_000_002,
    gaps: [gap(start, 100_000_000)],
  }

  expect bench.send(start +% 200_000_003, 1) is none
  expect bench.numbers.holes.is_empty()
}

test "each hole is open for exactly the window, whether or not it has been closed since" {
  var bench = Bench.new(0)
  expect bench.send(3, 1) is none
  bench.now += 1s
  expect bench.send(7, 1) is none
  bench.now += 9s - 1ms
  expect bench.numbers.close_due(window, bench.now).is_empty()
  expect bench.send(0, 1) is none

  bench.now += 1ms
  var swept = copy bench.numbers
  expect swept.close_due(window, bench.now) == [gap(1, 2)] and swept.holes.size == 1
  expect bench.send(1, 1) == Reset { expected: 8, sequence: 1, gaps: [gap(1, 2), gap(4, 3)] }
}

test "a message that reaches outside its hole is a restart" {
  (sequence, count) = each((u32(9), 2), (u32(19), 2), (u32(10), 30))
  var bench = Bench.new(0)
  for first in [0, 20, 40] { expect bench.send(u32(first), 10) is none }
  expect bench.send(sequence, count)
    == Reset { expected: 50, sequence, gaps: [gap(10, 10), gap(30, 10)] }
}

test "a message in a part that's already filled is late too" {
  var bench = Bench.new(0)
  for first in [10, 0, 0] { expect bench.send(u32(first), 10) is none }
  expect bench.numbers.close_all().is_empty()
}

test "a gap is from the message that set the expected number, which a late one doesn't" {
  var bench = Bench.new(0)
  for (sequence, export_time) in [(2, 5), (0, 6), (4, 7)] {
    expect bench.send(u32(sequence), 1, u32(export_time)) is none
  }

  expect bench.numbers.close_all()
    == [Gap { first: 1, count: 1, from: 0, to: 5 }, Gap { first: 3, count: 1, from: 5, to: 7 }]
}

test "once the numbers have gone all the way round, a late message fills the newest hole" {
  var bench = Bench.new(0)
  for jumps in 1..=44 { expect bench.send(u32.wrap(jumps * 100_000_000), 1) is none }
  expect bench.send(10_000_000, 1) is none
  gaps = bench.numbers.close_all()
  expect gaps.size == 45 and gaps[0] == gap(0, 100_000_000) and gaps[44].first == 10_000_001
}
