// The water on the salt flat, and what each polygon remembers. Other modules can only change a Flat
// through these methods, so its rules hold whatever they do.
import ./calendar { Tick, water_table }
import ./lattice { PolygonId, polygon_count }
import ./pan { Floor, Height, Pan, highest_surface }

// Water that stands above the water table sinks this far through the crust at each tick.
pub const soak_per_tick = 5

// No water stands higher than `crest`.
pub type Flat { pub readonly pans: List<Pan>, pub readonly now: Tick, pub readonly crest: Height }
  where pans.size == polygon_count
  // Low ground is never left dry: everything below the water table is filled up to it.
  claim every pan in @pans { pan.surface >= max(pan.floor, water_table(@now)) }
  claim every pan in @pans { pan.surface <= max(pan.floor, @crest) }
  claim @crest >= water_table(@now)

pub fn Flat.new(floors: [Floor]) -> Flat {
  require floors.size == polygon_count

  // At first there is only white salt.
  claim every pan in result.pans { pan.shows(result.now) is none }

  Flat { pans: floors.map(floor => Pan { floor, surface: floor }), now: 0, crest: 0 }
}

pub fn Flat.is_settled(self) -> Bool {
  // Settled water is level, and no dry polygon lies lower than a wet one.
  claim if result {
    every wet in @pans {
      if wet.is_wet() {
        wet.surface == water_table(@now)
          and every other in @pans { other.is_wet() or other.floor > wet.floor }
      }
    }
  }

  @crest == water_table(@now)
}

// Moves time on by one tick.
pub fn Flat.tick(edit self) {
  claim @now == old @now + 1
  claim every id in 0..polygon_count { keeps_its_moment((old @pans)[id], @pans[id], @now) }

  // The highest water sinks at every tick until it's level with the rest.
  claim @crest == max(old @crest - soak_per_tick, water_table(@now))
  claim if old @is_settled() { @is_settled() }

  @now += 1
  (now, level) = (@now, water_table(@now))
  @crest = max(@crest - soak_per_tick, level)
  for edit pan in @pans {
    pan = pan.filled_to(max(pan.surface - soak_per_tick, level), now)
  }
}

// A polygon that has water, or has only just lost it, shows the present. Any other shows what it
// showed before. The ground itself doesn't move.
spec fn keeps_its_moment(before: Pan, after: Pan, now: Tick) -> Bool {
  was_covered = before.surface > before.floor or after.surface > after.floor
  after.floor == before.floor
    and after.shows(now) == (if was_covered { some(now) } else { before.dried_at })
}

pub fn Flat.is_time_to_shift(self) -> Bool {
  @now % calendar.ticks_per_year == calendar.ridges_shift
}

// Gives the flat its next shape.
pub fn Flat.shift_ridges(edit self, floors: [Floor]) {
  require floors.size == polygon_count
  proved require @is_time_to_shift()
  claim every id in 0..polygon_count { @pans[id] == Pan { ..(old @pans)[id], floor: floors[id] } }
  claim @now == old @now and @crest == old @crest

  // No mosaic is ever broken up, since the whole flat is under water before and after.
  claim every id in 0..polygon_count { (old @pans)[id].is_wet() and @pans[id].is_wet() }

  for id, edit pan in @pans { pan.floor = floors[id] }
}
