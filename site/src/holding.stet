// What the viewer is holding, with a pointer or a key, and when the page lets go of it all.
import ./aim
import ./camera { Point }
import ./keyboard
import ./pointer

// The points of the window on which showers are being held.
pub fn showers() -> List<Point> {
  [pointer.held_shower(), keyboard.held_shower()].filter_map(point => point)
}

// A button or a key that's let go in another tab or window may never be reported.
task let_go_on_leaving {
  loop {
    await Window.wait_for(["blur", "visibilitychange"])
    let_go()
  }
}

// Nothing that was begun on the flat goes on in the album, or the other way round.
pub fn start_over() {
  let_go()
  aim.forget_tap()
}

fn let_go() {
  pointer.let_go()
  keyboard.let_go()
}
