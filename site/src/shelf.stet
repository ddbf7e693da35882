// The page's album, which is kept in step with the leaves that the browser has stored.
import page
import storage
import widgets/toasts
import ./album { Album, Entry }
import ./leaf { Leaf }
import ./vault

pub var album = Album()

// What was stored when this tab last looked, and what it has stored since.
var stored = List<Entry>()

pub live is_busy = refresh.running or add.running or remove.running
live other_tabs = storage.watch(vault.prefix, on.outside_change: refresh())

// A tab that the browser has frozen in the background misses the other tabs' news.
task read_on_showing {
  loop {
    if Window.is_visible() { refresh() }
    await Window.wait_for(["visibilitychange"])
  }
}

// Leaves that come back together share one refresh.
task read_on_recovery {
  run while vault.recoveries > 0
  restart on vault.recoveries

  await until not refresh.running
  refresh()
}

action refresh() {
  queue if running

  await vault.find_stuck()
  await vault.alone(() => _ = await catch_up())
}

pub fn look_for_left_out() {
  if vault.has_left_out { refresh() }
}

pub action add(leaf: Leaf) {
  queue if running

  await vault.alone(() => {
    answer = await offer(leaf)
    if leaf.occasion == :keep { say(answer.words) }
  })
}

pub action remove(id: Text) {
  queue if running

  await vault.alone(() => await discard(id))
}

pub fn say(words: Str) { toasts.show(words, duration: 3s) }

// Every change begins with this, since another tab's news may still be on its way. It returns the
// stored leaves, or none if the browser refuses to be read.
fn catch_up() -> List<Entry>? {
  found = try await vault.read_all()
  @album.take_in(@stored, found)
  @stored = found
  found
}

// What Keep says.
table Answer | words: Str {
  kept       | "Kept."
  already    | "Already in the album."
  for_now    | "Kept for this visit only."
  full       | "The album is full."
}

fn offer(leaf: Leaf) -> Answer {
  // Keep calls a leaf safe only if it has just stored it as kept by hand, or found it so.
  claim if leaf.occasion == :keep and result is :kept | :already {
    any vault.store(entry) returned true { is_hand_copy(entry, leaf) }
      or any vault.read_all() returned some(found) { found.any(entry => is_hand_copy(entry, leaf)) }
  }

  found = await catch_up()
  match @album.offer(leaf, page.uuid(), Clock.now()) {
    :added(entry) => if await make_safe(entry, found) { :kept } else { :for_now }
    :already(_) if leaf.occasion != :keep => :already
    :marked(entry) | :already(entry) => if await make_safe(entry, found) {
      :already
    } else {
      :for_now
    }
    :full => :full
  }
}

// Stores it unless it was just `found` there. Nothing is written to a store that couldn't be read.
fn make_safe(entry: Entry, found: List<Entry>?) -> Bool {
  found is some(entries) and (entries.has(entry) or await store(entry))
}

spec fn is_hand_copy(entry: Entry, leaf: Leaf) -> Bool {
  entry.is_kept_by_hand and entry.leaf.looks_like(leaf)
}

// A leaf that has made room is erased only once the new one is safe.
fn store(entry: Entry) -> Bool {
  if not await vault.store(entry) { return false }
  @stored.push(entry)
  for gone in @album.displaced(@stored) { await make_room(gone) }
  true
}

// If this fails, it's tried again after the next leaf is stored.
fn make_room(gone: Entry) {
  proved require not gone.is_kept_by_hand

  _ = await vault.erase(gone.id)
}

// It erases the leaf even if that can't be read just now, since it would come back otherwise.
fn discard(id: Str) {
  _ = await catch_up()
  if not await vault.erase(id) and @stored.any(entry => entry.id == id) {
    return say("The browser wouldn't remove it.")
  }

  @album.remove(id)
}
