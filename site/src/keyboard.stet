// What the keys do.
import vectors { vec2 }
import extra/gestures
import widgets/shortcuts { Command }
import ./aim { Shares }
import ./browsing
import ./camera { Point }
import ./pace { Pace }
import ./stage

type Wish = pace(Pace) | shower | gust | keep | open_album | turn(leaves: Int) | close_album

const flat_commands: List<Command<Wish>> = [
  Command { id: Wish.pace(:paused), label: "Pause", keys: "p" },
  Command { id: Wish.pace(:hurried), label: "Hurry", keys: "h" },
  Command { id: Wish.pace(:to_dusk), label: "To dusk", keys: "d" },
  Command { id: Wish.shower, label: "Rain", keys: "r" },
  Command { id: Wish.gust, label: "Gust", keys: "g" },
  Command { id: Wish.keep, label: "Keep", keys: "k" },
  Command { id: Wish.open_album, label: "Album", keys: "a" },
]

const album_commands: List<Command<Wish>> = [
  Command { id: Wish.turn(-1), label: "Previous", keys: "[" },
  Command { id: Wish.turn(1), label: "Next", keys: "]" },
  Command { id: Wish.close_album, label: "Back", keys: "a" },
]

table arrow(key: Str) -> Shares? {
  "ArrowLeft"  => vec2(-1.0, 0.0)
  "ArrowRight" => vec2(1.0, 0.0)
  "ArrowUp"    => vec2(0.0, -1.0)
  "ArrowDown"  => vec2(0.0, 1.0)
  else         => none
}

var listener = shortcuts.Listener()

// The key that's holding a shower.
var shower_key: Text? = none

pub fn held_shower() -> Point? {
  if @shower_key is none { none } else { aim.of_key_shower() }
}

pub fn let_go() { @shower_key = none }

pub fn press(event: KeyEvent) {
  if event.shift and arrow(event.key) is some(way) { return aim.move_ring(way) }
  commands = if stage.shows_flat() { flat_commands } else { album_commands }
  wish = @listener.press(as_shortcut(event), commands) else return move_view(event)

  // A held key goes on turning the leaves, and gives any other command just once.
  if not event.repeat or wish is :turn(_) { grant(wish, event) }
}

fn grant(wish: Wish, event: KeyEvent) {
  match wish {
    :pace(pace) => stage.toggle(pace)
    :shower => {
      @shower_key = which_key(event)
      stage.end_pause()
      stage.call_shower(aim.of_key_shower())
    }
    :gust => stage.send_gust(aim.of_gust())
    :keep => stage.keep()
    :open_album => browsing.open()
    :turn(leaves) => browsing.turn(leaves)
    :close_album => browsing.close()
  }
}

// The bar's buttons have no use for the view's keys, so those count wherever the focus is.
fn move_view(event: KeyEvent) {
  on_picture = KeyEvent { ..event, target_is_self: true }
  stage.look(gestures.key(on_picture, stage.camera.width, stage.camera.height) else return)
}

// Command counts too, since a Mac doesn't report R's release while that's down.
pub fn lift(event: KeyEvent) {
  if @shower_key == which_key(event) or event.key == "Meta" { let_go() }
}

// Shift may still be down from aiming, and many keyboards need AltGr or Option for a bracket.
fn as_shortcut(event: KeyEvent) -> KeyEvent {
  var plain = KeyEvent { ..event, shift: false }
  if event.alt and event.key is "[" | "]" { (plain.alt, plain.ctrl) = (false, false) }
  plain
}

// The letter that a key types can change while it's down, but only a real keyboard gives its place.
fn which_key(event: KeyEvent) -> Text {
  if event.code.is_empty() { event.key.lower_ascii() } else { event.code }
}
