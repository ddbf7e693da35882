// The leaves that the browser has stored. Each is a file of its own, so storing or damaging one
// can't harm another.
import browser
import json
import ./album { Entry }

pub const prefix = "album/"

// Does this while nothing else, in any tab, is using the stored leaves, so what it has read stays
// true.
pub fn alone(work: fn()) {
  // A browser that refuses the lock refuses storage too, and then there's nothing to share.
  if not navigator.supports("locks") { return await work() }
  _ = await navigator.locks.request(prefix, _ => await work()) catch _ { await work() }
}

// These two return whether it was done.
pub fn write(entry: Entry) -> Bool {
  file = Files.from_bytes("leaf.json", "application/json", json.encode(entry))
  await Storage.set_file(prefix + entry.id, file)
}

pub fn erase(id: Str) -> Bool { await Storage.set_file(prefix + id, none) }

// The rest of this file reads the leaves. One that can't be read is left out, but never erased, and
// this is how it comes back.
//
// 1. `read_all` leaves out a file that's damaged, refused or slow, and notes that in
//    `has_left_out`. Each Keep and each return to the tab reads again anyway, and that flag makes
//    Album do so too.
// 2. A file that has run past `read_limit` is also `stuck`, and no read waits for it again. A
//    read leaves it out at once, and starts a `retry` in the background.
// 3. A retry that succeeds takes the file out of `stuck`, and adds one to `recoveries`. The shelf
//    watches that count, and reads again, so the leaf is back without another press.
//
// The shelf's refresh calls `note_stuck_files` before `alone`, so that the one wait for a slow file
// doesn't hold up the other tabs.

const read_limit = 2s
const last_chance = 200ms

pub var has_left_out = false
var stuck = Set<Text>()
pub var recoveries = 0

// It's none if the browser refuses.
pub fn read_all() -> List<Entry>? {
  files = try await read_files()
  var entries = List<Entry>()
  for (key, text) in files {
    entry = json.try_decode<Entry>(text else continue) else continue
    if key == prefix + entry.id { entries.push(entry) }
  }

  @has_left_out = entries.size < files.size
  entries
}

pub fn note_stuck_files() { _ = await read_files() }

fn read_files() -> List<(Text, Text?)>? {
  files = try await Storage.files(prefix)
  await all_of(files, ((key, file)) => (key, await read_unless_stuck(key, file)))
}

fn read_unless_stuck(key: Str, file: File) -> Text? {
  if not @stuck.has(key) { return await read_in_time(key, file) }
  retry(key, file)
  none
}

// Its text may be out of date by the time it comes, so that's left to the next `read_all`.
action retry(key: Text, file: File) {
  overlap if running

  if await read_in_time(key, file) is not none and @stuck.swap_remove(key) { @recoveries += 1 }
}

// Chromium's read of a file that's empty on disk neither ends nor fails.
fn read_in_time(key: Str, file: File) -> Text? {
  await race(
    () => await Files.read_text(file),
    () => {
      // The page may be frozen for the whole wait, as while its shaders are compiled. So the last
      // part is timed afresh, and a sound file has a chance.
      await sleep(read_limit - last_chance)
      await sleep(last_chance)
      _ = @stuck.add(key)
      none
    },
  )
}
