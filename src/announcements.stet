// Remembers the datagrams that announced templates within the window, and which of their layouts
// have been replaced, for src/copies.stet. The store can't tell, as it drops a template that
// expires or has no room.
import addr { Addr }
import sha256
import ./incoming { Fingerprint }
import ./message { Layouts }
import ./room { Limit, Room }
import ./store { Scope, TemplateKey }
import ./template { Template }

// Each datagram takes one place, and so does each template that any of them announced.
const usual_limit: Limit = Limit { total: 400_000, per_address: 100_000 }

spec fn is_within_limits(limit: Limit) -> Bool { limit.is_at_most(400_000, 100_000) }

// Datagrams are numbered in the order that they announce, since two may do so at the same time.
pub data Announcement { turn: Int, announced_at: MonotonicTime }

data Layout {
  digest: [u8; 32],
  announced_at: MonotonicTime,
  replaced_in: Int = 0,  // the turn in which it took over from a different layout, if it did
}

pub type Announcements {
  pub readonly datagrams: Map<Fingerprint, Announcement> = Map(),
  layouts: Map<TemplateKey, Layout> = Map(),
  turn: Int = 0,
  pub readonly room: Room,
}
  // All that's remembered is charged to the address that sent it.
  claim is_within_limits(@room.limit)
  claim @room.used == @datagrams.size + @layouts.size
  claim every address: Addr {
    @room.used_by(address) == places_of(@datagrams, address) + places_of(@layouts, address)
  }

// A key that takes a place in its sender's share.
trait Charged { charged_to(self) -> Addr }

Fingerprint is Charged {
  fn charged_to(self) -> Addr {
    claim result == @origin.address

    @sender()
  }
}

TemplateKey is Charged {
  fn charged_to(self) -> Addr {
    claim result == @scope.session.exporter.address

    @sender()
  }
}

spec fn places_of<K: Charged + Key + Copy, V: Copy>(entries: Map<K, V>, address: Addr) -> Int {
  entries.entry_list().count(kept => kept.key.charged_to() == address)
}

pub fn Announcements.new(limit: Limit = usual_limit) -> Announcements {
  proved require is_within_limits(limit)

  Announcements { room: Room.new(limit) }
}

// Whether any of the templates that a datagram announced has had a different layout since.
pub fn Announcements.has_replaced(
  self,
  scope: Scope,
  announced: Layouts,
  since: Announcement,
) -> Bool {
  announced.any(
    (id, _) => @layouts.get(TemplateKey { scope, id }) is some(layout)
      and layout.replaced_in > since.turn
  )
}

// Takes in the layouts of a message, in case they replace any, and doesn't remember it.
pub fn Announcements.note_replacements(edit self, scope: Scope, announced: Layouts) {
  claim identical(@datagrams, old @datagrams)

  @turn = @turn.saturating_add(1)
  for id, template in announced {
    edit layout = @layouts.get(TemplateKey { scope, id }) else continue
    digest = digest_of(template)
    if layout.digest != digest {
      layout.digest = digest
      layout.replaced_in = @turn
    }
  }
}

// Takes in the layouts of a message, and remembers it. Returns false if there's no room for that,
// but its replacements still count.
pub fn Announcements.remember(
  edit self,
  datagram: Fingerprint,
  scope: Scope,
  announced: Layouts,
  now: MonotonicTime,
) -> Bool {
  // Only a datagram that announced a template is remembered, so no other can be a copy.
  claim every other: Fingerprint {
    (other == datagram and not announced.is_empty())
      or @datagrams.get(other) == (old @datagrams).get(other)
  }

  if announced.is_empty() { return true }

  @note_replacements(scope, announced)
  if not @datagrams.has(datagram) and not @room.reserve(datagram.sender()) { return false }
  @datagrams[datagram] = Announcement { turn: @turn, announced_at: now }

  var has_room = true
  for id, template in announced {
    invariant every address: Addr {
      @room.used_by(address) == places_of(@datagrams, address) + places_of(@layouts, address)
    }

    key = TemplateKey { scope, id }
    if edit @layouts.get(key) is some(layout) {
      layout.announced_at = now
    } else if @room.reserve(key.sender()) {
      @layouts[key] = Layout { digest: digest_of(template), announced_at: now }
    } else {
      has_room = false
    }
  }

  has_room
}

// Frees the room of the datagrams whose copies would all have been read by now.
pub fn Announcements.remove_expired(edit self, window: Duration, read_up_to: MonotonicTime) {
  remove_where(edit @datagrams, edit @room, kept => read_up_to - kept.announced_at >= window)
  remove_where(edit @layouts, edit @room, kept => read_up_to - kept.announced_at >= window)
}

fn remove_where<K: Charged + Key + Copy, V: Copy>(
  edit entries: Map<K, V>,
  edit room: Room,
  is_expired: fn(V) -> Bool,
) {
  proved require every address: Addr { room.used_by(address) >= places_of(entries, address) }

  // Each entry that goes gives its place back to its own sender.
  claim room.limit == (old room).limit
  claim room.used - entries.size == (old room).used - (old entries).size
  claim every address: Addr {
    room.used_by(address) - places_of(entries, address)
      == (old room).used_by(address) - places_of(old entries, address)
  }

  expired = entries.filter_map((key, kept) => if is_expired(kept) { copy key } else { none })
  for key in expired {
    if entries.swap_remove(key) is not none { room.release(key.charged_to()) }
  }
}

// A digest stands for a layout, so that the largest takes no more room than the smallest. Templates
// that can't be used all have the same one.
fn digest_of(template: Frozen<Template>?) -> [u8; 32] {
  usable = template else return sha256.sha256([])
  var bytes = List<u8>()
  for field in usable.fields {
    bytes.put_be32(field.element.enterprise)
    bytes.put_be16(field.element.id)
    bytes.put_be16(if field.length is :fixed(size) { size } else { 0 })
  }

  sha256.sha256(bytes)
}
