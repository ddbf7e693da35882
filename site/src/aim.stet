// What the viewer is pointing at. The ring comes first, wherever it's showing. Otherwise:
// - R rains on the middle of the window.
// - G blows at the mouse, or else at the middle.
// - The caption dates the tile that was tapped, or else the one under the mouse.
import shading { Vec2 }
import vectors
import ./camera { Point }
import ./stage

// A point or a way across the window, in shares of its width and its height.
pub type Shares = vectors.Vec2<F64>

// At the closest zoom, this share of the window is about a third of a polygon.
const ring_step = 0.025

const middle: Shares = vectors.vec2(0.5, 0.5)

// The ring that the keys aim with. Using a pointer puts it away.
pub var ring: Shares? = none

// The place that a finger has tapped on a leaf, until the next press or the mouse's next move.
var tapped: Vec2? = none

// Where the mouse is, while it's over the picture, or has been dragged out of the window.
var mouse: Point? = none

// The mouse dates a tile only once it has moved, and until a finger lifts.
var is_mouse_dating = false

pub fn of_key_shower() -> Point { in_window(@ring else middle) }

pub fn of_gust() -> Point {
  if @ring is none and @mouse is some(point) and is_in_window(point) { return point }
  of_key_shower()
}

// This one is a place on the flat, since a tapped tile stays chosen as the view moves.
pub live of_caption = match (@ring, @tapped, @mouse) {
  (some(shares), _, _) => some(stage.camera.place_under(in_window(shares)))
  (_, some(place), _) => some(place)
  (_, _, some(point)) if @is_mouse_dating => some(stage.camera.place_under(point))
  else => none
}

fn in_window(shares: Shares) -> Point { shares * stage.camera.size() }

fn is_in_window(point: Point) -> Bool {
  0.0 <= point.x < stage.camera.width and 0.0 <= point.y < stage.camera.height
}

pub fn move_ring(way: Shares) {
  @ring = ((@ring else middle) + way * ring_step).map(share => share.clamp(0.0, 1.0))
}

pub fn tap(point: Point) { @tapped = stage.camera.place_under(point) }

pub fn forget_tap() { @tapped = none }

// The rest follow a pointer's events.

pub fn point_of(event: PointerEvent) -> Point { vectors.vec2(event.x, event.y) }

pub fn enter(event: PointerEvent) {
  if not event.touch { @mouse = point_of(event) }
}

pub fn press() { (@ring, @tapped) = (none, none) }

pub fn move(event: PointerEvent) {
  @ring = none
  if event.touch { return }
  @mouse = point_of(event)
  @is_mouse_dating = true
  @tapped = none
}

// A finger leaves the picture as it lifts.
pub fn leave(event: PointerEvent) {
  if not event.touch { @mouse = none }
  @is_mouse_dating = false
}
