// The page's album, and what Keep does to it.
import page
import widgets/toasts
import ./album { Album, Outcome }
import ./leaf { Leaf }

pub var album = Album()

table words(outcome: Outcome) -> Str {
  :added(_)                 => "Kept."
  :marked(_) or :already(_) => "Already in the album."
  :full                     => "The album is full."
}

pub fn say(words: Str) { toasts.show(words, duration: 3s) }

pub fn add(leaf: Leaf) {
  outcome = @album.offer(leaf, page.uuid(), Clock.now())
  if leaf.occasion == :keep { say(words(outcome)) }
}

pub fn remove(id: Str) { @album.remove(id) }
