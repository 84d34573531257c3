// src/repeated_templates_model.tests compares the whole collector with a model of this rule.
import ./wire { iana_field, message_of, session_of, template_set, variable, vendor_field }

type Bench { announcements: Announcements, now: MonotonicTime }

fn Bench.new(limit: Limit = usual_limit) -> Bench {
  Bench { announcements: Announcements.new(10s, limit), now: Clock.monotonic() }
}

type Outcome = taken | withheld | untracked

fn Bench.send(edit self, fields: [List<u8>], exporter: Str = "10.0.0.7:1") -> Outcome {
  datagram = message_of([template_set(256, fields)])
  sent = Sent { session: session_of(exporter), digest: sha256.sha256(datagram) }
  if @announcements.domain_of_copy(sent, datagram, @now) is not none { return :withheld }

  announced = message.parse(datagram).layouts()
  @announcements.note_replacements(Scope { session: sent.session, domain: 1 }, announced)
  if @announcements.remember(sent, 1, announced, @now) { :taken } else { :untracked }
}

fn Bench.wait(edit self, time: Duration) {
  @now += time
  @announcements.remove_expired(@now)
}

const strain: List<u8> = vendor_field(2, 4)
const heat: List<u8> = vendor_field(3, 2)

test "a layout differs if any field's enterprise, id, length or place does" {
  other: List<List<u8>> = each(
    [iana_field(2, 4), heat],
    [vendor_field(1, 4), heat],
    [vendor_field(2, variable), heat],
    [heat, strain],
    [strain],
  )
  var bench = Bench.new()
  expect bench.send([strain, heat]) == :taken and bench.send(other) == :taken
  expect bench.send([strain, heat]) == :withheld
}

test "a refresh starts the window again, and a copy doesn't" {
  var bench = Bench.new()
  expect bench.send([strain]) == :taken
  bench.wait(9s)
  expect bench.send([strain]) == :taken and bench.send([heat]) == :taken
  bench.wait(10s - 1ms)
  expect bench.send([strain]) == :withheld
  bench.now += 1ms
  expect bench.send([strain]) == :taken
}

test "a replacement with no room still counts, and room comes back after the window" {
  var bench = Bench.new(Limit { total: 4, per_address: 2 })
  for _ in 0..9 { expect bench.send([strain]) == :taken }
  expect bench.send([heat]) == :untracked and bench.send([strain]) == :withheld
  expect bench.send([strain], "10.0.0.8:1") == :taken
  expect bench.send([strain], "10.0.0.9:1") == :untracked
  bench.wait(10s)
  expect bench.announcements.room.used == 0
}
