// Runs large groups through the built code. Each has to be hashed in under a second.

import keyhash
import random
import keyhash/documents { Document }
import keyhash/nested { Value }
import ./helpers
import ./wrong { Wrong }

fn check(what: Str, is_right: Bool) {
  if not is_right { fail Wrong { what } }
}

fn timed<T>(what: Str, work: fn() -> T fails nested.Refusal) -> T {
  start = Clock.monotonic()
  answer = work()
  time = Clock.monotonic() - start
  Log.line("{time.ms()} ms: {what}")
  check("the time for {what}", time < 1s)
  answer
}

// Times a set with each seed, and returns its hashes.
fn time_set(what: Str, members: [Value]) -> List<u64> {
  key = [Value.set(members)]
  var room = List.filled(nested.room_for(key), u8(0))
  for seed in helpers.seeds { _ = timed(what, () => nested.hash128(key, edit room, seed)) }
  helpers.hashes(key)
}

fn as_values(texts: [Text]) -> List<Value> {
  var values = List<Value>()
  for text in texts { values.push(:text(text)) }
  values
}

fn check_texts() {
  names = List.filled_by(100_000, i => "user-{i}")
  var twice = names + names, rng = random.new(1)
  rng.shuffle(edit twice)

  rising = time_set("rising order", as_values(names))
  check("falling order", time_set("falling order", as_values(names.reversed())) == rising)
  check("shuffled twice over", time_set("shuffled twice over", as_values(twice)) == rising)
  fewer = time_set("one text fewer", as_values(names.filter(name => name != "user-50000")))
  check("one text fewer", not fewer.any(word => rising.has(word)))

  built = timed("a document of texts", () => {
    documents.hash64([Document.set(twice.map(name => Document.of(:text(name))))])
  })

  check("a document of texts", built == rising[0])
}

// The maps only differ in their last bytes, which makes them slowest to compare.
fn check_maps() {
  var labels = List<List<(Value, Value)>>()
  for number in 0..10_000 {
    labels.push([
      (:text("instance"), :int(number)),
      (:text("job"), :text("api")),
      (:text("env"), :text("prod")),
      (:text("zone"), :text("a")),
      (:text("code"), :int(200)),
    ])
  }

  var maps = List<Value>()
  for entries in labels { maps.push(:map(entries)) }
  built = timed("a document of maps", () => {
    documents.hash64([Document.set(maps.reversed().map(map => Document.of(map)))])
  })

  check("10,000 maps", time_set("10,000 maps", maps)[0] == built)
}

// Values can share what they borrow, so this set of 2^48 bytes takes only 16 MB.
fn check_huge_set() {
  contents = List.filled(1 << 24, u8(0))
  var row = List<Value>(), rows = List<Value>(), room = [u8(0); 64]
  for _ in 0..1 << 12 { row.push(:bytes(contents)) }
  for _ in 0..1 << 12 { rows.push(:list(row)) }
  _ = nested.hash64([:set(rows)], edit room) catch :too_large { return }
  fail Wrong { what: "a set that no room could hold" }
}

fn main() {
  check_texts()
  check_maps()
  check_huge_set()
}
