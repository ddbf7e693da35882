// How fast time passes.
import ./calendar { Tick }
import ./patch { Patch }
import ./world { World }

pub table Pace | speed: F64 {
  paused       | 0.0
  natural      | 1.0
  hurried      | 10.0
  to_dusk      | 25.0
}

// A shower that's called on dry salt at this hour dries under the sunset.
pub const dusk_hour = 17.0

// Moves the world on by this many of the viewer's seconds. A run to dusk ends when it gets there.
pub fn Pace.run(edit self, edit world: World, seconds: F64, held: [Patch] = []) {
  claim if old self == :paused { self == :paused and identical(world, old world) }

  var span = seconds * @speed
  if self == :to_dusk {
    left = F64(next_dusk(world.flat.now) - world.flat.now) / F64(calendar.ticks_per_second)
    if left <= span { (span, self) = (left, :natural) }
  }

  world.advance(span, held: held)
}

fn next_dusk(now: Tick) -> Tick {
  var tick = now + 1
  while not (calendar.hour(F64(tick - 1)) < dusk_hour <= calendar.hour(F64(tick))) { tick += 1 }
  tick
}
