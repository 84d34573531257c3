import ./template { Element, Field }
import ./wire { session_of }

fn template_with(field_count: Size) -> Frozen<Template> {
  field = Field { element: Element { enterprise: 1, id: 1 }, length: :fixed(4) }
  Frozen.of(Template.of(List.filled(field_count, field)) else panic("a test's template has fields"))
}

fn key_of(exporter: Str = "10.0.0.7:5000", id: TemplateId = 256) -> TemplateKey {
  TemplateKey { scope: Scope { session: session_of(exporter), domain: 1 }, id }
}

test "a template lives for exactly its lifetime after it was last announced" {
  start = Clock.monotonic()
  var store = Store.new(10m)
  expect store.put(key_of(), template_with(1), start)
  expect store.live_template(key_of(), start + 10m - 1ms) == template_with(1)
  expect store.live_template(key_of(), start + 10m) is none

  expect store.put(key_of(), template_with(1), start + 9m)
  expect store.live_template(key_of(), start + 19m - 1ms) == template_with(1)
  expect store.live_template(key_of(), start + 19m) is none
}

test "a template is replaced or removed under its own key alone" {
  now = Clock.monotonic()
  var store = Store.new(10m)
  for id in 256..259 {
    expect store.put(key_of(id: TemplateId(id)), template_with(1), now)
  }

  expect store.put(key_of(id: 256), template_with(2), now)
  store.remove(key_of(id: 257))
  expect store.live_template(key_of(id: 256), now) == template_with(2)
  expect store.live_template(key_of(id: 257), now) is none
  expect store.live_template(key_of(id: 258), now) == template_with(1)
}

test "only expired templates are cleared away" {
  start = Clock.monotonic()
  var store = Store.new(10m)
  expect store.put(key_of(id: 256), template_with(1), start)
  expect store.put(key_of(id: 257), template_with(1), start + 1ms)
  store.remove_expired(start + 10m)
  expect store.entries.keys() == [key_of(id: 257)]
}

// One address has room for two templates of one field, and all of them for three.
const small_limit: Limit = Limit { total: 3 * 544, per_address: 2 * 544 }

test "an address that fills its share can still refresh, and leaves room for others" {
  now = Clock.monotonic()
  var store = Store.new(10m, small_limit)
  expect store.put(key_of("10.0.0.7:1"), template_with(1), now)
  expect store.put(key_of("10.0.0.7:2"), template_with(1), now)
  expect not store.put(key_of("10.0.0.7:3"), template_with(1), now)
  expect store.put(key_of("10.0.0.8:1"), template_with(1), now)
  expect not store.put(key_of("10.0.0.9:1"), template_with(1), now)
  expect store.put(key_of("10.0.0.7:1"), template_with(1), now + 5m)

  store.remove_expired(now + 10m)
  expect store.put(key_of("10.0.0.7:3"), template_with(1), now + 10m)
  expect store.room.shares.size == 1
}

test "a replacement that doesn't fit still ends the old template" {
  now = Clock.monotonic()
  var store = Store.new(10m, small_limit)
  expect store.put(key_of(), template_with(1), now)
  expect not store.put(key_of(), template_with(100), now)
  expect store.live_template(key_of(), now) is none
}
