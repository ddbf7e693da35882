// Which leaves the album has, and which one goes to make room.
import json { Json }
import ./leaf { Leaf }

pub const capacity = 24

// A leaf in the album. `added_at` is by the viewer's own clock, since the world's starts over at
// each visit.
pub data Entry { id: Text, added_at: Moment, is_kept_by_hand: Bool, leaf: Leaf }
Entry is Json { is_saved = true }

// `marked` is a leaf that was there already, and has only now been kept by hand.
pub type Outcome = added(Entry) | marked(Entry) | already(Entry) | full

// The oldest is first. It can have more than 24 only if the store was filled without a leaf that
// was kept by hand: one that couldn't be read then, or one that the browser wouldn't store.
pub type Album { pub readonly entries: List<Entry> }
  claim @entries.size <= 24 or @entries.all(entry => entry.is_kept_by_hand)

pub fn Album.new() -> Album { Album { entries: [] } }

// `id` and `now` are for the new entry, if there's to be one.
pub fn Album.offer(edit self, leaf: Leaf, id: Str, now: Moment) -> Outcome {
  spec before = old @entries
  spec is_there = before.any(entry => entry.leaf.looks_like(leaf))
  spec has_room = before.size < 24 or before.any(entry => not entry.is_kept_by_hand)
  claim (result is :added(_)) == (not is_there and has_room)
  claim (result is :full) == (not is_there and not has_room)
  claim match result {
    :added(entry) => identical(entry.leaf, leaf)
      and entry.is_kept_by_hand == (leaf.occasion == :keep)
      and identical(@entries, with_room(before) + [entry])
    :marked(entry) => leaf.occasion == :keep
      and entry.is_kept_by_hand
      and entry.leaf.looks_like(leaf)
      and @entries.has(entry)
      and @entries.size == before.size
    :already(entry) => identical(@entries, before)
      and entry.leaf.looks_like(leaf)
      and (entry.is_kept_by_hand or leaf.occasion != :keep)
    :full => identical(@entries, before)
  }

  // Nothing that was kept by hand is lost, and no leaf is altered.
  claim every entry in before { not entry.is_kept_by_hand or @entries.has(entry) }
  claim result is :added(_) or every k, entry in before {
    @entries[k].id == entry.id and identical(@entries[k].leaf, entry.leaf)
  }

  is_kept_by_hand = leaf.occasion == :keep
  if @entries.find_last_where(entry => entry.leaf.looks_like(leaf)) is some(k) {
    if @entries[k].is_kept_by_hand or not is_kept_by_hand { return :already(@entries[k]) }
    @entries[k].is_kept_by_hand = true
    return :marked(@entries[k])
  }

  // A clock that's been set back mustn't put the new leaf before the others.
  added_at = if @entries.last() is some(newest) { max(now, newest.added_at + 1ms) } else { now }
  if @entries.size >= capacity {
    oldest = @entries.find_where(entry => not entry.is_kept_by_hand) else return :full
    _ = @entries.remove(oldest)
  }

  entry = Entry { id, added_at, is_kept_by_hand, leaf }
  @entries.push(entry)
  :added(entry)
}

// A full album loses the oldest leaf that wasn't kept by hand.
spec fn with_room(entries: [Entry]) -> [Entry] {
  if entries.size < 24 { return entries }
  oldest = entries.find_where(entry => not entry.is_kept_by_hand) else return entries
  entries[..oldest] + entries[oldest + 1..]
}

pub fn Album.remove(edit self, id: Str) {
  claim identical(@entries, (old @entries).filter(entry => entry.id != id))

  @entries.retain(entry => entry.id != id)
}

// Follows the stored leaves from how they were to how they are `now`. What hasn't changed there
// stays as this visit has it, such as a leaf that couldn't be stored, and the one that made room.
pub fn Album.take_in(edit self, before: [Entry], now: [Entry]) {
  // Whatever was kept by hand comes in when it's stored, and stays for as long as its file is left
  // alone. No leaf is altered on the way.
  claim every entry in now {
    not entry.is_kept_by_hand or before.has(entry) or @entries.has(entry)
  }

  claim every entry in old @entries {
    not entry.is_kept_by_hand or has_changed(entry.id, before, now) or @entries.has(entry)
  }

  claim every entry in @entries { now.has(entry) or (old @entries).has(entry) }

  unchanged = @entries.filter(entry => not has_changed(entry.id, before, now))
  var all = unchanged + now.filter(entry => not before.has(entry))
  all.sort_by(entry => age_order(entry))
  while all.size > capacity {
    _ = all.remove(all.find_where(entry => not entry.is_kept_by_hand) else break)
  }

  @entries = all
}

// Whether this leaf has been stored afresh, or erased.
fn has_changed(id: Str, before: [Entry], now: [Entry]) -> Bool {
  now.any(entry => entry.id == id and not before.has(entry))
    or (before.any(entry => entry.id == id) and not now.any(entry => entry.id == id))
}

// The stored leaves that have gone to make room.
pub fn Album.displaced(self, stored: [Entry]) -> List<Entry> {
  claim every entry in result { stored.has(entry) and not entry.is_kept_by_hand }

  stored.filter(entry => not entry.is_kept_by_hand and not @entries.any(own => own.id == entry.id))
}

// How many leaves are older than this one.
pub fn Album.place_of(self, entry: Entry) -> Size {
  @entries.count(other => age_order(other) < age_order(entry))
}

// This leaf, or if it has gone the next, or else the previous one.
pub fn Album.nearest(self, entry: Entry) -> Entry? {
  claim (result is none) == @entries.is_empty()

  if @entries.get(@place_of(entry)) is some(found) { found } else { @entries.last() }
}

fn age_order(entry: Entry) -> (Moment, Str) { (entry.added_at, entry.id) }
