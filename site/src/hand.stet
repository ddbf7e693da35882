// What the pointer and the keys do.
import extra/gestures
import widgets/shortcuts { Command }
import ./pace { Pace }
import ./stage

const commands: List<Command<Pace>> = [
  Command { id: Pace.paused, label: "Pause", keys: "p" },
  Command { id: Pace.hurried, label: "Hurry", keys: "h" },
  Command { id: Pace.to_dusk, label: "To dusk", keys: "d" },
]

var listener = shortcuts.Listener()
var pointers = gestures.Pointers()

pub fn press(event: PointerEvent) { @pointers.press(event) }

pub fn move(event: PointerEvent) {
  if @pointers.move(event) is some(motion) { stage.look(motion) }
}

pub fn lift(event: PointerEvent) { @pointers.lift(event) }

pub fn cancel(event: PointerEvent) { @pointers.cancel(event) }

pub fn turn_wheel(event: PointerEvent) { stage.look(gestures.wheel(event, always_zooms: true)) }

pub fn press_key(event: KeyEvent) {
  if @listener.press(event, commands) is some(pace) { stage.toggle(pace) }
  if gestures.key(event, stage.camera.width, stage.camera.height) is some(motion) {
    stage.look(motion)
  }
}
