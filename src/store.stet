// Keeps each session's and domain's templates until they're replaced or they expire.
import addr { Addr }
import ./message { TemplateId }
import ./template { Template }
import ./udp { Session }

const bytes_per_template = 512
const bytes_per_field = 32

// Where a template applies.
pub data Scope { session: Session, domain: u32 }

pub data TemplateKey { scope: Scope, id: TemplateId }
pub data Entry { template: Frozen<Template>, announced_at: MonotonicTime }

// Roughly how many bytes of memory templates may take. Anyone who can reach the port can announce
// them, so one sending address only gets a share.
pub data Quota { total: Size = 256 << 20, per_address: Size = 16 << 20 }

// These are NOTES.md's limits, which hold whatever quota a store is given.
spec fn is_within_limits(quota: Quota) -> Bool {
  quota.total <= 268_435_456 and quota.per_address <= 16_777_216
}

pub type Store {
  pub readonly lifetime: Duration,
  pub readonly quota: Quota,
  pub readonly entries: Map<TemplateKey, Entry> = Map(),
  used: Int = 0,
  used_by: Map<Addr, Int> = Map(),
}
  // The templates that are kept never exceed the quota, in all or for one address.
  claim is_within_limits(@quota)
  claim @used == @entries.values().sum(entry => entry.cost())
  claim @used <= @quota.total
  claim every address: Addr { (@used_by.get(address) else 0) == cost_of(@entries, address) }
  claim every _, share in @used_by { 0 < share <= @quota.per_address }

spec fn cost_of(entries: Map<TemplateKey, Entry>, address: Addr) -> Int {
  entries.entry_list().sum(kept => {
    if kept.key.scope.session.exporter.address == address { kept.value.cost() } else { 0 }
  })
}

pub fn Store.new(lifetime: Duration, quota: Quota = Quota {}) -> Store {
  proved require is_within_limits(quota)
  claim result.lifetime == lifetime and result.entries.is_empty()

  Store { lifetime, quota }
}

fn TemplateKey.sender(self) -> Addr { @scope.session.exporter.address }

fn Entry.cost(self) -> Int {
  claim result == 512 + 32 * @template.fields.size

  bytes_per_template + bytes_per_field * @template.fields.size
}

fn Entry.is_live(self, lifetime: Duration, now: MonotonicTime) -> Bool {
  now - @announced_at < lifetime
}

// This tests the template's age itself, so expiry doesn't depend on when `remove_expired` runs.
pub fn Store.live_template(self, key: TemplateKey, now: MonotonicTime) -> Frozen<Template>? {
  claim if @entries.get(key) is some(entry) and now - entry.announced_at < @lifetime {
    result == entry.template
  } else {
    result is none
  }

  entry = try @entries.get(key)
  if entry.is_live(@lifetime, now) { entry.template } else { none }
}

// Adds, refreshes or replaces a template, and returns false if there's no room for it. The one that
// it was to replace goes either way, since the logger has stopped using it.
pub fn Store.put(
  edit self,
  key: TemplateKey,
  take template: Frozen<Template>,
  now: MonotonicTime,
) -> Bool {
  // It's only refused if it wouldn't fit beside the others.
  spec cost = Entry { template: old template, announced_at: now }.cost()
  claim result
    or @used + cost > @quota.total
    or cost_of(@entries, key.sender()) + cost > @quota.per_address

  // However full the store is, a refresh is never refused.
  claim if (old @entries).get(key) is some(kept) and kept.template == template { result }
  claim @entries.get(key) == if result { Entry { template, announced_at: now } } else { none }
  claim every other: TemplateKey {
    other == key or @entries.get(other) == (old @entries).get(other)
  }

  claim @lifetime == old @lifetime

  @remove(key)
  entry = Entry { template, announced_at: now }
  total = @used + entry.cost()
  share = (@used_by.get(key.sender()) else 0) + entry.cost()
  if total > @quota.total or share > @quota.per_address { return false }

  @used = total
  @used_by[key.sender()] = share
  @entries[key] = entry
  true
}

pub fn Store.remove(edit self, key: TemplateKey) {
  claim not @entries.has(key)
  claim every other: TemplateKey {
    other == key or @entries.get(other) == (old @entries).get(other)
  }

  claim @lifetime == old @lifetime

  entry = @entries.swap_remove(key) else return
  @used -= entry.cost()
  share = @used_by[key.sender()] - entry.cost()
  if share == 0 { @used_by.swap_remove(key.sender()) } else { @used_by[key.sender()] = share }
}

// Frees the room that expired templates take.
pub fn Store.remove_expired(edit self, now: MonotonicTime) {
  // No live template is lost or made to last longer.
  claim every key: TemplateKey {
    @entries.get(key)
      == if (old self).live_template(key, now) is none { none } else { (old @entries).get(key) }
  }

  claim @lifetime == old @lifetime

  expired = @entries.keys().filter(key => @live_template(key, now) is none)
  for done, key in expired {
    invariant every other: TemplateKey {
      @entries.get(other)
        == if expired[..done].has(other) { none } else { (old @entries).get(other) }
    }

    @remove(key)
  }
}
