// Opening the album, turning its leaves, and going back to the flat.
import ./hand
import ./shelf
import ./stage

// The open leaf's ridges take a while to work out, so the frames share them.
pub live sites = stage.opened.map(entry => entry.leaf.crust().sites) else []

// How many leaves come before the open one.
pub live place = stage.opened.map(entry => shelf.album.place_of(entry)) else 0

pub fn open() {
  newest = shelf.album.entries.last() else return shelf.say("Nothing is kept yet.")
  hand.start_over()
  stage.show_leaf(newest)
}

pub fn turn(leaves: Int) {
  if shelf.album.entries.get(@place + leaves) is some(entry) { stage.show_leaf(entry) }
}

pub fn close() {
  hand.start_over()
  stage.show_flat()
}
