// Keeps each session's and domain's templates until they're replaced or they expire.
import ./message { TemplateId }
import ./template { Template }
import ./udp { Session }

// Where a template applies.
pub data Scope { session: Session, domain: u32 }

pub data TemplateKey { scope: Scope, id: TemplateId }
pub data Entry { template: Frozen<Template>, announced_at: MonotonicTime }

pub type Store { pub readonly lifetime: Duration, pub readonly entries: Map<TemplateKey, Entry> }

pub fn Store.new(lifetime: Duration) -> Store { Store { lifetime, entries: Map() } }

fn Entry.is_live(self, lifetime: Duration, now: MonotonicTime) -> Bool {
  now - @announced_at < lifetime
}

// This tests the template's age itself, so expiry doesn't depend on when `remove_expired` runs.
pub fn Store.live_template(self, key: TemplateKey, now: MonotonicTime) -> Frozen<Template>? {
  entry = try @entries.get(key)
  if entry.is_live(@lifetime, now) { entry.template } else { none }
}

// Adds, refreshes or replaces a template.
pub fn Store.put(edit self, key: TemplateKey, take template: Frozen<Template>, now: MonotonicTime) {
  @entries.put(key, Entry { template, announced_at: now })
}

pub fn Store.remove(edit self, key: TemplateKey) { @entries.swap_remove(key) }

// Frees the memory of templates that have expired.
pub fn Store.remove_expired(edit self, now: MonotonicTime) {
  lifetime = @lifetime
  @entries.retain((_, entry) => entry.is_live(lifetime, now))
}
