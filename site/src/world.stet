// Everything that happens on the flat. It's all kept on the CPU, and picture.stet draws it.
import shading { Vec2 }
import ./calendar { ticks_per_second }
import ./crust { Crust }
import ./flat { Flat }
import ./flock { Flock, Pools }
import ./pan { Pan }
import ./weather { Weather }

// `spare` is the part of a tick that has passed since the flat's last one.
pub type World {
  pub readonly crust: Crust,
  pub readonly flat: Flat,
  pub readonly weather: Weather,
  pub readonly flock: Flock,
  spare: F64 = 0.0,
}

pub fn World.new() -> World {
  crust = Crust.of_year(1)
  World { crust, flat: Flat.new(crust.floors), weather: Weather(), flock: Flock() }
}

// The time in ticks, with its fraction.
pub fn World.time(self) -> F64 { F64(@flat.now) + @spare }

pub fn World.pan_at(self, at: Vec2) -> Pan { @flat.pans[crust.polygon_at(@crust.sites, at)] }

pub fn World.call_shower(edit self, at: Vec2, radius: F32) {
  @weather.call_shower(at, radius, @crust.sites)
  @flock.startle(at, radius, Pools(@crust, @flat))
}

// The water moves in whole ticks. The birds move at every frame, but by no more than a tick at
// once.
pub fn World.advance(edit self, seconds: F64) {
  var ticks_left = seconds * F64(ticks_per_second)
  while ticks_left > 0.0 {
    part = min(ticks_left, 1.0)
    ticks_left -= part
    @spare += part
    if @spare >= 1.0 {
      @spare -= 1.0
      @tick()
    }

    @flock.step(Pools(@crust, @flat), F32(part / F64(ticks_per_second)))
  }
}

fn World.tick(edit self) {
  @flat.tick()
  @weather.tick(edit @flat, @crust.sites)
  if not @flat.is_settled() { @flat.run_off() }
  @flock.welcome(Pools(@crust, @flat))
  if @flat.is_time_to_shift() {
    @crust = Crust.of_year(calendar.year(@flat.now) + 1)
    @flat.shift_ridges(@crust.floors)
  }
}
