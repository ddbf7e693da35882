// The page's state: the world, and how the viewer is watching it.
import ./pace { Pace }
import ./world { World }

pub var world = World()
pub var pace = Pace.natural

pub fn advance(seconds: F64) { @pace.run(edit @world, seconds) }

// Choosing the pace that's already on goes back to the natural one.
pub fn toggle(chosen: Pace) {
  @pace = if @pace == chosen { :natural } else { chosen }
}
