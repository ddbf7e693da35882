// Everything that happens on the flat. It's all kept on the CPU, and picture.stet draws it.
import shading { Vec2 }
import ./calendar { Tick, ticks_per_second, ticks_per_year, water_table }
import ./crust { Crust }
import ./flat { Flat, is_blown_dry, keeps_its_moment, soak_per_tick }
import ./flock { Flock, Pools }
import ./lattice { polygon_count }
import ./leaf { Leaf, Occasion }
import ./pan { Pan }
import ./patch { Patch }
import ./weather { Weather, reaches }

// `last_year` is the flat as it was when this year began, which may be partway through a frame.
// `spare` is the part of a tick that has passed since the flat's last one.
pub type World {
  pub readonly crust: Crust,
  pub readonly flat: Flat,
  pub readonly weather: Weather,
  pub readonly flock: Flock,
  pub readonly last_year: Leaf? = none,
  spare: F64 = 0.0,
}
  // The water lies on the ground whose ridges are drawn.
  claim @crust.sites.size == polygon_count and @crust.floors.size == polygon_count
  claim every id, pan in @flat.pans { pan.floor == @crust.floors[id] }
  claim identical(@crust, Crust.of_year(calendar.ridges_year(@flat.now)))

pub fn World.new() -> World {
  claim every pan in result.flat.pans { pan.shows(result.flat.now) is none }
  claim result.is_untouched() and result.strands_no_bird()

  crust = Crust.of_year(1)
  World { crust, flat: Flat.new(crust.floors), weather: Weather(), flock: Flock() }
}

// This shows the prover that a page's var can hold a World.
pub spec fn some_world() -> World { World() }

// The time in ticks, with its fraction.
pub fn World.time(self) -> F64 { F64(@flat.now) + @spare }

pub fn World.pan_at(self, at: Vec2) -> Pan { @flat.pans[crust.polygon_at(@crust.sites, at)] }

pub fn World.leaf(self, occasion: Occasion) -> Leaf {
  claim result.holds(@flat) and identical(result.crust(), @crust)

  Leaf.of(@flat, occasion)
}

pub fn World.call_shower(edit self, patch: Patch) {
  // Its drops fall only as time passes.
  claim identical(@flat, old @flat) and identical(@crust, old @crust)
  claim if old @strands_no_bird() { @strands_no_bird() }

  @weather.call_shower(patch, @crust.sites)
  @flock.startle(patch, Pools(@crust, @flat))
}

pub fn World.send_gust(edit self, patch: Patch) {
  claim @flat.now == old @flat.now and identical(@crust, old @crust)
  claim every id, pan in old @flat.pans {
    if reaches(patch, @crust.sites, id) {
      is_blown_dry(pan, @flat.pans[id], @flat.now)
    } else {
      @flat.pans[id] == pan
    }
  }

  // Drops are still to fall only beyond its reach.
  claim every id in 0..polygon_count {
    @weather.has_shower_on(id)
      == (old @weather.has_shower_on(id) and not reaches(patch, @crust.sites, id))
  }

  claim if old @strands_no_bird() { @strands_no_bird() }
  claim if old @is_untouched() { @is_untouched() }

  @weather.send_gust(edit @flat, patch, @crust.sites)
}

// The water moves in whole ticks. The birds move at every frame, but by no more than a tick at
// once. A shower that's `held` is called on both sides of every tick, however many a frame has, and
// at no other time. So it goes on after a gust or a new aim, but only once time does.
pub fn World.advance(edit self, seconds: F64, held: [Patch] = []) {
  claim @flat.now >= old @flat.now
  claim if not seconds > 0.0 { identical(self, old self) }
  claim keeps_its_tiles(old self, self)
  claim if old @strands_no_bird() { @strands_no_bird() }

  // However long the frame, a year's leaf is of the very tick at which the next year began.
  claim if calendar.year(@flat.now) > calendar.year(old @flat.now) {
    @last_year is some(leaf) and leaf.instant == @flat.now - @flat.now % ticks_per_year
  }

  // Once a tick has passed, every held shower has drops still to fall wherever it reaches.
  claim if @flat.now > old @flat.now {
    every shower in held { @is_raining(shower) }
  }

  // Until a shower is called, no pace and no length of frame can change what a tile holds.
  claim if old @is_untouched() and held.is_empty() { @is_untouched() }

  var ticks_left = seconds * F64(ticks_per_second)
  while ticks_left > 0.0 {
    invariant seconds > 0.0 or (not ticks_left > 0.0 and identical(self, old self))

    part = min(ticks_left, 1.0)
    ticks_left -= part
    @spare += part
    if @spare >= 1.0 {
      @spare -= 1.0
      @call_showers(held)
      @tick()
      @call_showers(held)
    }

    @flock.step(Pools(@crust, @flat), F32(part / F64(ticks_per_second)))
  }
}

fn World.call_showers(edit self, showers: [Patch]) {
  claim identical(self, World { ..old self, weather: @weather, flock: @flock })
  claim every shower in showers { @is_raining(shower) }
  claim if showers.is_empty() { identical(self, old self) }
  claim if old @strands_no_bird() { @strands_no_bird() }

  for shower in showers { @call_shower(shower) }
}

spec fn World.is_raining(self, shower: Patch) -> Bool {
  every id in 0..polygon_count {
    not reaches(shower, @crust.sites, id) or @weather.has_shower_on(id)
  }
}

// A polygon that's dry, and didn't dry in between, is just as it was, and so are all of the ridges.
spec fn keeps_its_tiles(before: World, after: World) -> Bool {
  every id, pan in after.flat.pans {
    pan.is_wet()
      or (pan.dried_at is some(tick) and before.flat.now < tick <= after.flat.now)
      or (not before.flat.pans[id].is_wet()
        and pan.dried_at == before.flat.pans[id].dried_at
        and identical(after.crust, before.crust))
  }
}

// There's only the season's water, and each tile holds the very tick at which the water table fell
// to its floor.
spec fn World.is_untouched(self) -> Bool {
  not @weather.has_shower() and @flat.is_settled() and every pan in @flat.pans {
    if not pan.is_wet() and pan.dried_at is some(tick) {
      tick > 0 and water_table(tick) <= pan.floor < water_table(tick - 1)
    }
  }
}

// No flamingo stands on dry salt, or in a mere puddle that a gust could take from under it.
spec fn World.strands_no_bird(self) -> Bool {
  every bird in @flock.birds {
    bird.errand is not :wading
      or (@pan_at(bird.at).is_wet() and @pan_at(bird.at).floor < water_table(@flat.now))
  }
}

fn World.tick(edit self) {
  claim @flat.now == old @flat.now + 1
  claim if old @is_untouched() { @is_untouched() }
  claim every id, pan in @flat.pans {
    pan.is_wet() or keeps_its_moment((old @flat.pans)[id], pan, @flat.now)
  }

  // Once the showers have all fallen, nothing else keeps their water from settling.
  claim old @weather.has_shower()
    or @flat.crest == max(old @flat.crest - soak_per_tick, water_table(@flat.now))

  // The ridges take the next year's shape at one tick of each year, and never move at any other.
  claim if @flat.is_time_to_shift() {
    identical(@crust, Crust.of_year(calendar.year(@flat.now) + 1))
  } else {
    identical(@crust, old @crust)
  }

  // No tile is ever reshaped, since they move only while every polygon is under water.
  claim identical(@crust, old @crust)
    or every id, pan in old @flat.pans { pan.is_wet() and @flat.pans[id].is_wet() }

  claim if @flat.now % ticks_per_year == 0 {
    @last_year is some(leaf) and leaf.holds(@flat) and leaf.occasion == :years_end
  } else {
    identical(@last_year, old @last_year)
  }

  @flat.tick()
  @weather.tick(edit @flat, @crust.sites)
  if not @flat.is_settled() { @flat.run_off() }
  @flock.welcome(Pools(@crust, @flat))
  if @flat.is_time_to_shift() {
    @crust = Crust.of_year(calendar.year(@flat.now) + 1)
    @flat.shift_ridges(@crust.floors)
  }

  if @flat.now % ticks_per_year == 0 { @last_year = @leaf(:years_end) }
}
