// The page's state: the world, and how the viewer is watching it.
import extra/gestures { Motion }
import ./album { Entry }
import ./calendar
import ./camera { Camera, Point }
import ./pace { Pace }
import ./shelf
import ./world { World }

pub var world = World()
pub var pace = Pace.natural
pub var camera = Camera()
pub var has_called_shower = false

// The leaf that's shown in place of the flat, and the flat's own view, which waits meanwhile.
pub var opened: Entry? = none
var flat_camera = Camera()

pub fn shows_flat() -> Bool { @opened is none }

// The first leaf is seen zoomed out, and turning to another keeps the view.
pub fn show_leaf(entry: Entry) {
  if shows_flat() { @flat_camera = replace(edit @camera, @camera.zoomed_out()) }
  @opened = entry
}

pub fn show_flat() {
  if shows_flat() { return }
  @flat_camera.resize(@camera.width, @camera.height)
  @camera = @flat_camera
  @opened = none
}

// `held` has the points of the window on which the viewer is holding showers.
pub fn advance(seconds: F64, held: [Point]) {
  claim if old @pace == :paused { @pace == :paused and identical(@world, old @world) }
  claim before World.advance(_, _) { last shows_flat returned true }
  claim before World.call_shower(_, _) { last shows_flat returned true }

  if not shows_flat() { return }
  showers = held.map(point => @camera.patch_under(point))
  year = calendar.year(@world.flat.now)
  @pace.run(edit @world, seconds, held: showers)
  if calendar.year(@world.flat.now) > year {
    shelf.add(@world.last_year else panic("a year has ended"))
  }
}

pub fn keep() { shelf.add(@world.leaf(:keep)) }

// Pause holds until the viewer chooses a pace, or a new press calls a shower. R ends it at once. A
// pointer's press may have to wait before it rains, and a pace that's chosen meanwhile outranks it.
var is_press_newer_than_pace = false

// Choosing the pace that's already on goes back to the natural one.
pub fn toggle(chosen: Pace) {
  @pace = if @pace == chosen { :natural } else { chosen }
  @is_press_newer_than_pace = false
}

pub fn end_pause() {
  if @pace == :paused { @pace = :natural }
}

pub fn note_press() { @is_press_newer_than_pace = true }

pub fn end_pause_older_than_press() {
  if @is_press_newer_than_pace { end_pause() }
}

pub fn resize(width: F64, height: F64) { @camera.resize(width, height) }

pub fn look(motion: Motion) { @camera.follow(motion) }

// Calls a shower onto this point of the window. Rain can't fall while time is stopped.
pub fn call_shower(point: Point) {
  claim @pace == old @pace
  claim if @pace == :paused { identical(@world, old @world) }
  claim before World.call_shower(_, _) { last shows_flat returned true }

  if not shows_flat() or @pace == :paused { return }
  @world.call_shower(@camera.patch_under(point))
  @has_called_shower = true
}

// Sends a gust at this point of the window. Its reach is a shower's, and it needs no time to pass.
pub fn send_gust(point: Point) {
  claim @pace == old @pace
  claim World.call_shower never called
  claim before World.send_gust(_, _) { last shows_flat returned true }

  if not shows_flat() { return }
  @world.send_gust(@camera.patch_under(point))
}
