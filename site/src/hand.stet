// What the pointer and the keys do. One finger or the main button calls rain, and two fingers,
// another button or the wheel move the view. In the album, any drag moves it.
import vectors { Vec2, vec2 }
import extra/gestures
import widgets/shortcuts { Command }
import ./aim
import ./browsing
import ./pace { Pace }
import ./stage

type Wish = pace(Pace) | shower | gust | keep | open_album | turn(leaves: Int) | close_album

const flat_commands: List<Command<Wish>> = [
  Command { id: Wish.pace(:paused), label: "Pause", keys: "p" },
  Command { id: Wish.pace(:hurried), label: "Hurry", keys: "h" },
  Command { id: Wish.pace(:to_dusk), label: "To dusk", keys: "d" },
  Command { id: Wish.shower, label: "Rain", keys: "r" },
  Command { id: Wish.gust, label: "Gust", keys: "g" },
  Command { id: Wish.keep, label: "Keep", keys: "k" },
  Command { id: Wish.open_album, label: "Album", keys: "a" },
]

const album_commands: List<Command<Wish>> = [
  Command { id: Wish.turn(-1), label: "Previous", keys: "[" },
  Command { id: Wish.turn(1), label: "Next", keys: "]" },
  Command { id: Wish.close_album, label: "Back", keys: "a" },
]

// A held finger waits this long before it rains, in case it's the first of a pinch.
const pinch_seconds = 0.2

// A pointer that's calling rain. It's now `at` one point of the window, and has rained as far as
// `from`.
data Brush { from: Vec2<F64>, at: Vec2<F64>, seconds_to_wait: F64, is_raining: Bool = false }

var listener = shortcuts.Listener()
var pointers = gestures.Pointers()
var brush: Brush? = none

// The key that's holding a shower.
var shower_key: Text? = none

// A button or a key that's let go in another tab or window may never be reported.
task let_go_on_leaving {
  loop {
    await Window.wait_for(["blur", "visibilitychange"])
    let_go()
  }
}

// Nothing that was begun on the flat goes on in the album, or the other way round.
pub fn start_over() {
  let_go()
  aim.forget_tap()
}

fn let_go() {
  @pointers = gestures.Pointers()
  @brush = none
  @shower_key = none
}

pub fn press(event: PointerEvent) {
  @pointers.press(event)
  aim.press()
  @brush = none
  if stage.shows_flat() and @pointers.count() == 1 and event.button == 0 and not event.shift {
    at = aim.point_of(event)
    @brush = Brush { from: at, at, seconds_to_wait: pinch_seconds }
    stage.note_press()
    if not event.touch { rain_along_brush() }
  }
}

pub fn move(event: PointerEvent) {
  aim.move(event)
  motion = @pointers.move(event) else return
  held = @brush else return stage.look(motion)
  @brush = Brush { ..held, at: aim.point_of(event) }
  if held.is_raining { rain_along_brush() }
}

// The page calls this at each frame.
pub fn hold(seconds: F64) {
  held = @brush else return
  @brush = Brush { ..held, seconds_to_wait: held.seconds_to_wait - seconds }
  if held.seconds_to_wait <= 0.0 { rain_along_brush() }
}

// The points of the window on which showers are being held.
pub fn held_showers() -> List<Vec2<F64>> {
  var points = List<Vec2<F64>>()
  if @brush is some(held) and held.is_raining { points.push(held.at) }
  if @shower_key is not none { points.push(aim.of_key_shower()) }
  points
}

pub fn lift(event: PointerEvent) {
  is_tap = @pointers.lift(event)
  if is_tap and event.touch and not stage.shows_flat() { aim.tap(aim.point_of(event)) }
  rain_along_brush()
  @brush = none
}

pub fn cancel(event: PointerEvent) {
  @pointers.cancel(event)
  @brush = none
}

// Rains every few pixels of the way, so that a quick stroke has no gaps. A brush that's held still
// is left to the world's ticks, as R is.
fn rain_along_brush() {
  held = @brush else return
  if held.is_raining and held.at == held.from { return }
  if not held.is_raining { stage.end_pause_older_than_press() }
  steps = ((held.at - held.from).length() / 15.0).ceil().to_int_clamped(1, 300)
  for step in 1..=steps {
    at = held.from.mix(held.at, F64(step) / F64(steps))
    stage.call_shower(at)
  }

  @brush = Brush { ..held, from: held.at, is_raining: true }
}

pub fn turn_wheel(event: PointerEvent) { stage.look(gestures.wheel(event, always_zooms: true)) }

table arrow(key: Str) -> Vec2<F64>? {
  "ArrowLeft"  => vec2(-1.0, 0.0)
  "ArrowRight" => vec2(1.0, 0.0)
  "ArrowUp"    => vec2(0.0, -1.0)
  "ArrowDown"  => vec2(0.0, 1.0)
  else         => none
}

pub fn press_key(event: KeyEvent) {
  if event.shift and arrow(event.key) is some(way) { return aim.move_ring(way) }

  (width, height) = (stage.camera.width, stage.camera.height)

  // The bar's buttons have no use for the view's keys, so those count wherever the focus is.
  on_picture = KeyEvent { ..event, target_is_self: true }

  commands = if stage.shows_flat() { flat_commands } else { album_commands }

  // Shift may still be down from aiming, and many keyboards need AltGr or Option for a bracket.
  var plain = KeyEvent { ..event, shift: false }
  if event.alt and event.key is "[" | "]" { (plain.alt, plain.ctrl) = (false, false) }
  match @listener.press(plain, commands) {
    some(:pace(pace)) => if not event.repeat { stage.toggle(pace) }
    some(:shower) => if not event.repeat {
      @shower_key = which_key(event)
      stage.end_pause()
      stage.call_shower(aim.of_key_shower())
    }
    some(:gust) => if not event.repeat { stage.send_gust(aim.of_gust()) }
    some(:keep) => if not event.repeat { stage.keep() }
    some(:open_album) => if not event.repeat { browsing.open() }
    some(:turn(leaves)) => browsing.turn(leaves)
    some(:close_album) => if not event.repeat { browsing.close() }
    none => if gestures.key(on_picture, width, height) is some(motion) { stage.look(motion) }
  }
}

// Command counts too, since a Mac doesn't report R's release while that's down.
pub fn lift_key(event: KeyEvent) {
  if @shower_key == which_key(event) or event.key == "Meta" { @shower_key = none }
}

// The letter that a key types can change while it's down, but only a real keyboard gives its place.
fn which_key(event: KeyEvent) -> Text {
  if event.code.is_empty() { event.key.lower_ascii() } else { event.code }
}
