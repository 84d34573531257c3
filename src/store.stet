// Keeps each session's and domain's templates until they're replaced or they expire.
import addr { Addr }
import ./message { TemplateId }
import ./room { Limit, Room }
import ./template { Template }
import ./udp { Session }

const bytes_per_template = 512
const bytes_per_field = 32

// Where a template applies.
pub data Scope { session: Session, domain: u32 }

pub data TemplateKey { scope: Scope, id: TemplateId }
pub data Entry { template: Frozen<Template>, announced_at: MonotonicTime }

// Roughly how many bytes of memory templates may take.
const usual_limit: Limit = Limit { total: 256 << 20, per_address: 16 << 20 }

// These are README.md's limits, which hold whatever limit a store is given.
spec fn is_within_limits(limit: Limit) -> Bool { limit.is_at_most(268_435_456, 16_777_216) }

pub type Store {
  pub readonly lifetime: Duration,
  pub readonly entries: Map<TemplateKey, Entry> = Map(),
  room: Room,
}
  // Each template that's kept is charged to the address that sent it.
  claim is_within_limits(@room.limit)
  claim @room.used == @entries.values().sum(entry => entry.cost())
  claim every address: Addr { @room.used_by(address) == cost_of(@entries, address) }

spec fn cost_of(entries: Map<TemplateKey, Entry>, address: Addr) -> Int {
  entries.entry_list().sum(kept => {
    if kept.key.scope.session.exporter.address == address { kept.value.cost() } else { 0 }
  })
}

pub fn Store.new(lifetime: Duration, limit: Limit = usual_limit) -> Store {
  proved require is_within_limits(limit)
  claim result.lifetime == lifetime and result.entries.is_empty()

  Store { lifetime, room: Room.new(limit) }
}

pub fn TemplateKey.sender(self) -> Addr { @scope.session.exporter.address }

fn Entry.cost(self) -> Int {
  claim result == 512 + 32 * @template.fields.size

  bytes_per_template + bytes_per_field * @template.fields.size
}

fn Entry.is_live(self, lifetime: Duration, now: MonotonicTime) -> Bool {
  now - @announced_at < lifetime
}

// This tests the template's age itself, so expiry doesn't depend on when `remove_expired` runs.
pub fn Store.live_template(self, key: TemplateKey, now: MonotonicTime) -> Frozen<Template>? {
  claim if @entries.get(key) is some(entry) and now - entry.announced_at < @lifetime {
    result == entry.template
  } else {
    result is none
  }

  entry = try @entries.get(key)
  if entry.is_live(@lifetime, now) { entry.template } else { none }
}

// Adds, refreshes or replaces a template, and returns false if there's no room for it. The one that
// it was to replace goes either way, since the logger has stopped using it.
pub fn Store.put(
  edit self,
  key: TemplateKey,
  take template: Frozen<Template>,
  now: MonotonicTime,
) -> Bool {
  // It's only refused if it wouldn't fit beside the others.
  spec cost = Entry { template: old template, announced_at: now }.cost()
  claim result or @room.is_full_for(key.sender(), cost)

  // However full the store is, a refresh is never refused.
  claim if (old @entries).get(key) is some(kept) and kept.template == template { result }
  claim @entries.get(key) == if result { Entry { template, announced_at: now } } else { none }
  claim every other: TemplateKey {
    other == key or @entries.get(other) == (old @entries).get(other)
  }

  claim @lifetime == old @lifetime

  @remove(key)
  entry = Entry { template, announced_at: now }
  if not @room.reserve(key.sender(), entry.cost()) { return false }

  @entries[key] = entry
  true
}

pub fn Store.remove(edit self, key: TemplateKey) {
  claim not @entries.has(key)
  claim every other: TemplateKey {
    other == key or @entries.get(other) == (old @entries).get(other)
  }

  claim @lifetime == old @lifetime

  entry = @entries.swap_remove(key) else return
  @room.release(key.sender(), entry.cost())
}

// Frees the room that expired templates take.
pub fn Store.remove_expired(edit self, now: MonotonicTime) {
  // No live template is lost or made to last longer.
  claim every key: TemplateKey {
    @entries.get(key)
      == if (old self).live_template(key, now) is none { none } else { (old @entries).get(key) }
  }

  claim @lifetime == old @lifetime

  expired = @entries.keys().filter(key => @live_template(key, now) is none)
  for done, key in expired {
    invariant every other: TemplateKey {
      @entries.get(other)
        == if expired[..done].has(other) { none } else { (old @entries).get(other) }
    }

    @remove(key)
  }
}
