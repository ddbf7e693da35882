// What the pointers do. One finger or the main button calls rain, and two fingers, another button
// or the wheel move the view. In the album, any drag moves it.
import extra/gestures
import ./aim { point_of }
import ./camera { Point }
import ./stage

// A held finger waits this long before it rains, in case it's the first of a pinch.
const pinch_seconds = 0.2

// The pointer that's calling rain. A finger may slide while it waits, and then rains all that way.
type Brush = waiting(from: Point, to: Point, seconds_left: F64) | raining(at: Point)

var pointers = gestures.Pointers()
var brush: Brush? = none

pub fn held_shower() -> Point? {
  if @brush is some(:raining(at)) { at } else { none }
}

pub fn let_go() {
  @pointers = gestures.Pointers()
  @brush = none
}

pub fn press(event: PointerEvent) {
  aim.press()
  @pointers.press(event)
  @brush = none
  if stage.shows_flat() and @pointers.count() == 1 and event.button == 0 and not event.shift {
    stage.note_press()
    at = point_of(event)
    if event.touch { @brush = :waiting(at, at, pinch_seconds) } else { begin_rain(at, at) }
  }
}

pub fn move(event: PointerEvent) {
  aim.move(event)
  motion = @pointers.move(event) else return
  to = point_of(event)
  match @brush {
    none => stage.look(motion)
    some(:waiting(from, _, seconds_left)) => @brush = :waiting(from, to, seconds_left)
    some(:raining(from)) => if to != from { rain_along(from, to) }
  }
}

pub fn lift(event: PointerEvent) {
  is_tap = @pointers.lift(event)
  if is_tap and event.touch and not stage.shows_flat() { aim.tap(point_of(event)) }
  if @brush is some(:waiting(from, to, _)) { begin_rain(from, to) }
  @brush = none
}

pub fn cancel(event: PointerEvent) {
  @pointers.cancel(event)
  @brush = none
}

pub fn turn_wheel(event: PointerEvent) { stage.look(gestures.wheel(event, always_zooms: true)) }

// The page calls this at each frame. A finger begins to rain in the frame after its wait runs out.
pub fn count_down_wait(seconds: F64) {
  some(:waiting(from, to, seconds_left)) = @brush else return
  if seconds_left <= 0.0 { return begin_rain(from, to) }
  @brush = :waiting(from, to, seconds_left - seconds)
}

fn begin_rain(from: Point, to: Point) {
  stage.end_pause_older_than_press()
  rain_along(from, to)
}

// Rains every few pixels of the way, so that a quick stroke has no gaps. A brush that's held still
// is left to the world's ticks, as R is.
fn rain_along(from: Point, to: Point) {
  steps = ((to - from).length() / 15.0).ceil().to_int_clamped(1, 300)
  for step in 1..=steps { stage.call_shower(from.mix(to, F64(step) / F64(steps))) }
  @brush = :raining(to)
}
