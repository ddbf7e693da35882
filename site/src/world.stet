// Everything that happens on the flat. It's all kept on the CPU, and picture.stet draws it.
import shading { Vec2 }
import ./calendar { ticks_per_second }
import ./crust { Crust }
import ./flat { Flat }
import ./pan { Pan }
import ./weather { Weather }

// `spare` is the part of a tick that has passed since the flat's last one.
pub type World {
  pub readonly crust: Crust,
  pub readonly flat: Flat,
  pub readonly weather: Weather,
  spare: F64 = 0.0,
}

pub fn World.new() -> World {
  crust = Crust.of_year(1)
  World { crust, flat: Flat.new(crust.floors), weather: Weather() }
}

// The time in ticks, with its fraction.
pub fn World.time(self) -> F64 { F64(@flat.now) + @spare }

pub fn World.pan_at(self, at: Vec2) -> Pan { @flat.pans[crust.polygon_at(@crust.sites, at)] }

pub fn World.call_shower(edit self, at: Vec2, radius: F32) {
  @weather.call_shower(at, radius, @crust.sites)
}

pub fn World.advance(edit self, seconds: F64) {
  @spare += seconds * F64(ticks_per_second)
  while @spare >= 1.0 {
    @spare -= 1.0
    @tick()
  }
}

fn World.tick(edit self) {
  @flat.tick()
  @weather.tick(edit @flat, @crust.sites)
  if not @flat.is_settled() { @flat.run_off() }
  if @flat.is_time_to_shift() {
    @crust = Crust.of_year(calendar.year(@flat.now) + 1)
    @flat.shift_ridges(@crust.floors)
  }
}
