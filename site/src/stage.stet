// The page's state: the world, and how the viewer is watching it.
import extra/gestures { Motion }
import ./camera { Camera }
import ./pace { Pace }
import ./world { World }

pub var world = World()
pub var pace = Pace.natural
pub var camera = Camera()
pub var has_called_shower = false

pub fn advance(seconds: F64) { @pace.run(edit @world, seconds) }

// Choosing the pace that's already on goes back to the natural one.
pub fn toggle(chosen: Pace) {
  @pace = if @pace == chosen { :natural } else { chosen }
}

pub fn resize(width: F64, height: F64) { @camera.resize(width, height) }

pub fn look(motion: Motion) { @camera.follow(motion) }

// Calls a shower onto this point of the window. It looks the same size however near the view is,
// so zooming in gives a finer brush. Rain can't fall while time is stopped, so this starts it.
pub fn call_shower(x: F64, y: F64) {
  radius = @camera.view().size.length() * 0.036
  @world.call_shower(@camera.place_under(x, y), radius)
  @has_called_shower = true
  if @pace == :paused { @pace = :natural }
}
