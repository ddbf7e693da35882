// Opening the album, turning and removing its leaves, and going back to the flat.
import browser
import widgets/dialog
import ./holding
import ./messages { say }
import ./shelf
import ./stage

// The open leaf's ridges take a while to work out, so the frames share them.
pub live sites = stage.opened.map(entry => entry.leaf.crust().sites) else []

// How many leaves come before the open one.
pub live place = stage.opened.map(entry => shelf.album.place_of(entry)) else 0

pub action open() {
  skip if running

  await shelf.settle()
  newest = shelf.album.entries.last() else return say("Nothing is kept yet.")
  holding.start_over()
  stage.show_leaf(newest)
}

pub fn turn(leaves: Int) {
  if shelf.album.entries.get(@place + leaves) is some(entry) { stage.show_leaf(entry) }
}

pub fn close() {
  if stage.shows_flat() { return }
  holding.start_over()
  stage.show_flat()
}

// A tooltip keeps Escape from the page's own handlers, and one is often showing.
task close_on_escape {
  window.on_keydown(
    event => if event.key == "Escape" and not event.repeat and not ask_to_remove.running {
      close()
    },
    capture: true,
  )
}

pub action ask_to_remove() {
  skip if running

  entry = stage.opened else return
  title = entry.leaf.title()
  if await dialog.confirm(
    "Remove this leaf?",
    detail: title,
    accept: "Remove",
    is_destructive: true,
  ) {
    shelf.remove(entry.id)
  }
}

// Turns away from a leaf that has gone, and drops any question about it.
task follow_album {
  restart on shelf.album

  entry = stage.opened else return
  nearest = shelf.album.nearest(entry)
  if nearest?.id == entry.id { return }
  ask_to_remove.stop()
  if nearest is some(other) { stage.show_leaf(other) } else { close() }
}
