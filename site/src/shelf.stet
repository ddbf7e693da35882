// The page's album, which is kept in step with the leaves that the browser has stored.
import page
import storage
import ./album { Album, Entry }
import ./leaf { Leaf }
import ./messages { say }
import ./vault

pub var album = Album()

// What was stored when this tab last looked, and what it has stored since.
var stored = List<Entry>()

// The album is refreshed at another tab's news, on a return to this tab, and when a stuck leaf can
// be read again. vault.stet tells how a leaf is left out and comes back.
live other_tabs = storage.watch(vault.prefix, on.outside_change: refresh())

// A tab that the browser has frozen in the background misses the other tabs' news.
task refresh_on_showing {
  loop {
    if Window.is_visible() { refresh() }
    await Window.wait_for(["visibilitychange"])
  }
}

// Leaves that come back together share one refresh.
task refresh_on_recovery {
  run while vault.recoveries > 0
  restart on vault.recoveries

  await until not refresh.running
  refresh()
}

action refresh() {
  queue if running

  await vault.note_stuck_files()
  await vault.alone(() => _ = await catch_up())
}

// Gives any leaf that's left out another try, and waits for those that are on their way in or out.
pub fn settle() {
  if vault.has_left_out { refresh() }
  await until not (refresh.running or add.running or remove.running)
}

// Every change begins with this, since another tab's news may still be on its way. It returns the
// stored leaves, or none if the browser refuses to be read.
fn catch_up() -> List<Entry>? {
  found = try await vault.read_all()
  @album.take_in(@stored, found)
  @stored = found
  found
}

// A leaf goes into the album first, and then into the vault. Keeps and years share this one queue,
// so that they're added in order.
pub action add(leaf: Leaf) {
  queue if running

  await vault.alone(() => match leaf.occasion {
    :keep => say((await keep_by_hand(leaf)).words)
    :years_end => await add_year(leaf)
  })
}

// What Keep says.
table Answer | words: Str {
  kept       | "Kept."
  already    | "Already in the album."
  for_now    | "Kept for this visit only."
  full       | "The album is full."
}

fn keep_by_hand(leaf: Leaf) -> Answer {
  proved require leaf.occasion == :keep

  // Keep calls a leaf safe only if it has just stored it as kept by hand, or found it so.
  claim if result is :kept | :already {
    any vault.write(entry) returned true { is_hand_copy(entry, leaf) }
      or any vault.read_all() returned some(found) { found.any(entry => is_hand_copy(entry, leaf)) }
  }

  found = await catch_up()
  (entry, answer) = match @album.offer(leaf, page.uuid(), Clock.now()) {
    :added(new) => (new, Answer.kept)
    :marked(twin) | :already(twin) => (twin, Answer.already)
    :full => return :full
  }

  if await ensure_stored(entry, found) { answer } else { :for_now }
}

spec fn is_hand_copy(entry: Entry, leaf: Leaf) -> Bool {
  entry.is_kept_by_hand and entry.leaf.looks_like(leaf)
}

fn add_year(leaf: Leaf) {
  found = await catch_up()
  if @album.offer(leaf, page.uuid(), Clock.now()) is :added(entry) {
    _ = await ensure_stored(entry, found)
  }
}

// Returns whether the entry is in the vault now. `found` is what was just read there, and nothing
// is written to a vault that couldn't be read.
fn ensure_stored(entry: Entry, found: List<Entry>?) -> Bool {
  entries = found else return false
  if entries.has(entry) { return true }
  if not await vault.write(entry) { return false }
  @stored.push(entry)

  // A leaf that has made room is erased only now that the new one is safe.
  for gone in @album.displaced(@stored) { await erase_displaced(gone) }
  true
}

// This is a function of its own so that app.stet can claim that nothing else erases a leaf unasked.
// If it fails, it's tried again after the next leaf is stored.
fn erase_displaced(gone: Entry) {
  proved require not gone.is_kept_by_hand

  _ = await vault.erase(gone.id)
}

pub action remove(id: Text) {
  queue if running

  await vault.alone(() => await discard(id))
}

// It erases the leaf even if that can't be read just now, since it would come back otherwise.
fn discard(id: Str) {
  _ = await catch_up()
  if not await vault.erase(id) and @stored.any(entry => entry.id == id) {
    return say("The browser wouldn't remove it.")
  }

  @album.remove(id)
}
