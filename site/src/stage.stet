// The page's state: the world, and how the viewer is watching it.
import extra/gestures { Motion }
import ./camera { Camera }
import ./pace { Pace }
import ./world { World }

pub var world = World()
pub var pace = Pace.natural
pub var camera = Camera()

pub fn advance(seconds: F64) { @pace.run(edit @world, seconds) }

// Choosing the pace that's already on goes back to the natural one.
pub fn toggle(chosen: Pace) {
  @pace = if @pace == chosen { :natural } else { chosen }
}

pub fn resize(width: F64, height: F64) { @camera.resize(width, height) }

pub fn look(motion: Motion) { @camera.follow(motion) }
