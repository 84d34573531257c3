// Says which datagrams are copies. There are two kinds, and one window for both:
// - The same bytes from its stream wrote readings. `originals` remembers those.
// - The same bytes from its own session announced a layout that has since been replaced.
//   `announcements` remembers those.
import ./announcements { Announcements }
import ./incoming { Fingerprint, Incoming }
import ./message { Layouts }
import ./originals { Original, Originals }
import ./store { Scope }

pub type Copies {
  pub readonly window: Duration,
  pub readonly originals: Originals,
  pub readonly announcements: Announcements,
}

pub fn Copies.new(
  window: Duration,
  take originals: Originals = Originals.new(),
  take announcements: Announcements = Announcements.new(),
) -> Copies {
  Copies { window, originals, announcements }
}

// Returns the datagram's domain if it's a copy. Each kind tests its original's age itself, so the
// answer doesn't depend on when `remove_expired` runs.
pub fn Copies.domain_of_copy(self, datagram: Incoming) -> u32? {
  claim @allows_answer(datagram, is_copy: result is not none)

  @repeats_readings(datagram) else @repeats_replaced_layout(datagram)
}

fn Copies.repeats_readings(self, datagram: Incoming) -> u32? {
  original = try @originals.entries.get(datagram.in_stream())
  if datagram.arrived_at - original.written_at < @window { original.domain } else { none }
}

fn Copies.repeats_replaced_layout(self, datagram: Incoming) -> u32? {
  original = try @announcements.datagrams.get(datagram.in_session())
  if datagram.arrived_at - original.announced_at >= @window { return none }

  // Its ids are read again, so that the largest datagram takes no more room than the smallest. Only
  // well-formed ones are remembered.
  parsed = message.parse(datagram.bytes) catch _ { return none }
  scope = Scope { session: datagram.session, domain: parsed.header.domain }
  if @announcements.has_replaced(scope, parsed.layouts(), original) { scope.domain } else { none }
}

// Takes in a well-formed message that isn't a copy. Returns false if it lacked any room that it
// needed, so that its own copies may not be noticed.
pub fn Copies.remember(
  edit self,
  datagram: Incoming,
  domain: u32,
  announced: Layouts,
  has_readings: Bool,
  now: MonotonicTime,
) -> Bool {
  claim @window == old @window

  // Only a datagram that announced a template is remembered for that, and in its own session.
  claim every other: Fingerprint {
    (other == datagram.in_session() and not announced.is_empty())
      or @announcements.datagrams.get(other) == (old @announcements).datagrams.get(other)
  }

  // It's only refused if one of the two rooms refuses it, and that's never hidden.
  claim if result { Announcements.remember never returned false }
  claim result
    or (has_readings and @originals.room.is_full_for(datagram.origin.address, 1))
    or Announcements.remember returned false

  // One that's remembered for its readings is a copy whatever becomes of its layouts.
  scope = Scope { session: datagram.session, domain }
  original = Original { domain, written_at: now }
  if has_readings and @originals.remember(datagram.in_stream(), original) {
    @announcements.note_replacements(scope, announced)
    return true
  }

  has_room = @announcements.remember(datagram.in_session(), scope, announced, now)
  has_room and not has_readings
}

// Frees the room of the datagrams whose copies would all have been read by now.
pub fn Copies.remove_expired(edit self, read_up_to: MonotonicTime) {
  @originals.remove_expired(@window, read_up_to)
  @announcements.remove_expired(@window, read_up_to)
}

// README.md's rule, for the claims. The first kind is always a copy, and any other copy announced
// templates. Whether one of those was replaced is only tested.
pub spec fn Copies.allows_answer(self, datagram: Incoming, is_copy: Bool) -> Bool {
  wrote_readings = @originals.entries.get(datagram.in_stream()) is some(written)
    and datagram.arrived_at - written.written_at < @window
  announced = @announcements.datagrams.get(datagram.in_session()) is some(kept)
    and datagram.arrived_at - kept.announced_at < @window
  if is_copy { wrote_readings or announced } else { not wrote_readings }
}
