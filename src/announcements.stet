// Remembers the datagrams that announced templates within the window, so that a repeat of one can't
// undo a replacement. The store can't tell, as it drops a template that expires or has no room.
import addr { Addr }
import sha256
import ./message { Layouts }
import ./room { Limit, Room }
import ./store { Scope, TemplateKey }
import ./template { Template }
import ./udp { Session }

// Each datagram takes one place, and so does each template that any of them announced.
const usual_limit: Limit = Limit { total: 400_000, per_address: 100_000 }

spec fn is_within_limits(limit: Limit) -> Bool { limit.is_at_most(400_000, 100_000) }

// A datagram's bytes and its own session, even if ports are merged.
pub data Sent { session: Session, digest: [u8; 32] }

// Datagrams are numbered in the order that they announce, since two may do so at the same time.
pub data Announcement { turn: Int, announced_at: MonotonicTime }

data Layout {
  digest: [u8; 32],
  announced_at: MonotonicTime,
  replaced_in: Int = 0,  // the turn in which it took over from a different layout, if it did
}

pub type Announcements {
  pub readonly window: Duration,
  pub readonly datagrams: Map<Sent, Announcement> = Map(),
  layouts: Map<TemplateKey, Layout> = Map(),
  turn: Int = 0,
  room: Room,
}
  // All that's remembered is charged to the address that sent it.
  claim is_within_limits(@room.limit)
  claim @room.used == @datagrams.size + @layouts.size
  claim every address: Addr {
    @room.used_by(address)
      == @datagrams.entry_list().count(kept => kept.key.session.exporter.address == address)
        + @layouts.entry_list().count(kept => kept.key.scope.session.exporter.address == address)
  }

pub fn Announcements.new(window: Duration, limit: Limit = usual_limit) -> Announcements {
  proved require is_within_limits(limit)

  Announcements { window, room: Room.new(limit) }
}

// Returns the datagram's domain if it's a copy, because a layout that it announced within the
// window has since been replaced.
pub fn Announcements.domain_of_copy(
  self,
  sent: Sent,
  datagram: [u8],
  arrived_at: MonotonicTime,
) -> u32? {
  claim result is none
    or (@datagrams.get(sent) is some(kept) and arrived_at - kept.announced_at < @window)

  original = try @datagrams.get(sent)
  if arrived_at - original.announced_at >= @window { return none }

  // Its ids are read again, so that the largest datagram takes no more room than the smallest. Only
  // well-formed ones are remembered.
  parsed = message.parse(datagram) catch _ { return none }
  scope = Scope { session: sent.session, domain: parsed.header.domain }
  is_replaced = parsed.layouts().any(
    (id, _) => @layouts.get(TemplateKey { scope, id }) is some(layout)
      and layout.replaced_in > original.turn
  )
  if is_replaced { scope.domain } else { none }
}

// Takes in the layouts of a message that isn't a copy, in case they replace any.
pub fn Announcements.note_replacements(edit self, scope: Scope, announced: Layouts) {
  claim identical(@datagrams, old @datagrams)

  @turn = @turn.saturating_add(1)
  for id, template in announced {
    edit layout = @layouts.get(TemplateKey { scope, id }) else continue
    digest = digest_of(template)
    if layout.digest != digest {
      layout.digest = digest
      layout.replaced_in = @turn
    }
  }
}

// Remembers the message whose replacements were just noted. Returns false if there's no room.
pub fn Announcements.remember(
  edit self,
  sent: Sent,
  domain: u32,
  announced: Layouts,
  now: MonotonicTime,
) -> Bool {
  // Only a datagram that announced a template is remembered, so no other can be a copy.
  claim every other: Sent {
    (other == sent and not announced.is_empty())
      or @datagrams.get(other) == (old @datagrams).get(other)
  }

  if announced.is_empty() { return true }

  sender = sent.session.exporter.address
  if not @datagrams.has(sent) and not @room.reserve(sender) { return false }
  @datagrams[sent] = Announcement { turn: @turn, announced_at: now }

  var has_room = true
  for id, template in announced {
    key = TemplateKey { scope: Scope { session: sent.session, domain }, id }
    if edit @layouts.get(key) is some(layout) {
      layout.announced_at = now
    } else if @room.reserve(sender) {
      @layouts[key] = Layout { digest: digest_of(template), announced_at: now }
    } else {
      has_room = false
    }
  }

  has_room
}

// Frees the room of the datagrams whose copies would all have been read by now.
pub fn Announcements.remove_expired(edit self, read_up_to: MonotonicTime) {
  datagrams = @datagrams.filter_map((sent, kept) => if read_up_to - kept.announced_at >= @window {
    sent
  } else {
    none
  })

  for sent in datagrams {
    if @datagrams.swap_remove(sent) is not none { @room.release(sent.session.exporter.address) }
  }

  layouts = @layouts.filter_map((key, kept) => if read_up_to - kept.announced_at >= @window {
    key
  } else {
    none
  })

  for key in layouts {
    if @layouts.swap_remove(key) is not none { @room.release(key.scope.session.exporter.address) }
  }
}

// A digest stands for a layout, so that the largest takes no more room than the smallest. Templates
// that can't be used all have the same one.
fn digest_of(template: Frozen<Template>?) -> [u8; 32] {
  usable = template else return sha256.sha256([])
  var bytes = List<u8>()
  for field in usable.fields {
    bytes.put_be32(field.element.enterprise)
    bytes.put_be16(field.element.id)
    bytes.put_be16(if field.length is :fixed(size) { size } else { 0 })
  }

  sha256.sha256(bytes)
}
