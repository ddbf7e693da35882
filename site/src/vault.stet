// The leaves that the browser has stored. Each is a file of its own, so storing or damaging one
// can't harm another.
import browser
import json
import ./album { Entry }

pub const prefix = "album/"

// Does this while nothing else, in any tab, is using the stored leaves, so what it has read stays
// true.
pub fn alone(work: fn()) {
  // A browser that refuses the lock refuses storage too, and then there's nothing to share.
  if not navigator.supports("locks") { return await work() }
  _ = await navigator.locks.request(prefix, _ => await work()) catch _ { await work() }
}

// It's none if the browser refuses. A leaf that can't be read is left out, and left where it is.
pub fn read_all() -> List<Entry>? {
  var entries = List<Entry>()
  for (key, file) in try await Storage.files(prefix) {
    text = await Files.read_text(file) else continue
    entry = json.try_decode<Entry>(text) else continue
    if key == prefix + entry.id { entries.push(entry) }
  }

  entries
}

// These two return whether it was done.
pub fn store(entry: Entry) -> Bool {
  file = Files.from_bytes("leaf.json", "application/json", json.encode(entry))
  await Storage.set_file(prefix + entry.id, file)
}

pub fn erase(id: Str) -> Bool { await Storage.set_file(prefix + id, none) }
