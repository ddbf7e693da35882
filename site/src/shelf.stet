// The page's album, which is kept in step with the leaves that the browser has stored.
import page
import storage
import widgets/toasts
import ./album { Album, Entry }
import ./leaf { Leaf }
import ./vault

type Job = read | add(Leaf) | remove(id: Text)

pub var album = Album()

// What was stored when this tab last looked, and what it has stored since.
var stored = List<Entry>()

pub live is_busy = run.running
live other_tabs = storage.watch(vault.prefix, on.outside_change: run(:read))

task read_at_start { run(:read) }

pub fn add(leaf: Leaf) { run(:add(leaf)) }

pub fn remove(id: Str) { run(:remove(id)) }

pub fn say(words: Str) { toasts.show(words, duration: 3s) }

// Every job reads the stored leaves first, since another tab's news may still be on its way.
action run(job: Job) {
  queue if running

  await vault.alone(() => {
    has_read = await catch_up()
    match job {
      :read => {}
      :add(leaf) => {
        words = await offer(leaf, has_read)
        if leaf.occasion == :keep { say(words) }
      }
      :remove(id) => await discard(id)
    }
  })
}

fn catch_up() -> Bool {
  found = await vault.read_all() else return false
  @album.take_in(@stored, found)
  @stored = found
  true
}

// Returns what Keep would say.
fn offer(leaf: Leaf, has_read: Bool) -> Str {
  (already, for_now) = ("Already in the album.", "Kept for this visit only.")
  match @album.offer(leaf, page.uuid(), Clock.now()) {
    :added(entry) => if has_read and await store(entry) { "Kept." } else { for_now }
    :marked(entry) => if has_read and await store(entry) { already } else { for_now }
    :already(entry) => {
      // The browser may have room now for a leaf that it refused before.
      if has_read and leaf.occasion == :keep and not @stored.has(entry) { _ = await store(entry) }
      already
    }
    :full => "The album is full."
  }
}

// A leaf that has made room is erased only once the new one is safe.
fn store(entry: Entry) -> Bool {
  if not await vault.store(entry) { return false }
  @stored.push(entry)
  for gone in @album.displaced(@stored) { _ = await vault.erase(gone.id) }
  true
}

fn discard(id: Str) {
  if @stored.any(entry => entry.id == id) and not await vault.erase(id) {
    return say("The browser wouldn't remove it.")
  }

  @album.remove(id)
}
