// The water on the salt flat, and what each polygon remembers. Other modules can only change a Flat
// through these methods, so its rules hold whatever they do.
import ./calendar { Tick, water_table }
import ./lattice { PolygonId, polygon_count }
import ./pan { Floor, Height, Pan, highest_surface }

// Water that stands above the water table sinks this far through the crust at each tick.
pub const soak_per_tick = 5

// A polygon's ridges hold this depth of water, and any more can spill over them.
pub const ridge_height = 700

// No water stands higher than `crest`.
pub type Flat { pub readonly pans: List<Pan>, pub readonly now: Tick, pub readonly crest: Height }
  where pans.size == polygon_count
  // Low ground is never left dry: everything below the water table is filled up to it.
  claim every pan in @pans { pan.surface >= max(pan.floor, water_table(@now)) }
  claim every pan in @pans { pan.surface <= max(pan.floor, @crest) }
  claim @crest >= water_table(@now)

pub fn Flat.new(floors: [Floor]) -> Flat {
  require floors.size == polygon_count

  // At first there is only white salt.
  claim every pan in result.pans { pan.shows(result.now) is none }

  Flat { pans: floors.map(floor => Pan { floor, surface: floor }), now: 0, crest: 0 }
}

pub fn Flat.is_settled(self) -> Bool {
  // Settled water is level, and no dry polygon lies lower than a wet one.
  claim if result {
    every wet in @pans {
      if wet.is_wet() {
        wet.surface == water_table(@now)
          and every other in @pans { other.is_wet() or other.floor > wet.floor }
      }
    }
  }

  @crest == water_table(@now)
}

// Moves time on by one tick.
pub fn Flat.tick(edit self) {
  claim @now == old @now + 1
  claim every id in 0..polygon_count { keeps_its_moment((old @pans)[id], @pans[id], @now) }

  // Each polygon's water sinks at the same rate, whatever stands elsewhere, until it meets the
  // floor or the water table.
  claim every id, pan in old @pans {
    @pans[id].surface == max(pan.surface - soak_per_tick, max(pan.floor, water_table(@now)))
  }

  // The highest water sinks at every tick until it's level with the rest.
  claim @crest == max(old @crest - soak_per_tick, water_table(@now))
  claim if old @is_settled() { @is_settled() }

  @now += 1
  (now, level) = (@now, water_table(@now))
  @crest = max(@crest - soak_per_tick, level)
  for edit pan in @pans {
    pan = pan.filled_to(max(pan.surface - soak_per_tick, level), now)
  }
}

// A puddle neither vanishes nor lingers. Left alone on ground that the water table doesn't reach,
// it loses a millimeter a second, and its polygon then holds the very tick at which that ran out.
pub proof fn dries_on_time(start: Flat, id: PolygonId, ticks: Size) {
  spec puddle = start.pans[id]
  spec lifetime = (puddle.depth() * calendar.ticks_per_second).ceil_div(100)

  require puddle.is_wet()
  require every tick: Tick {
    if start.now < tick <= start.now + ticks { water_table(tick) <= puddle.floor }
  }

  claim if left_alone(start, ticks) is some(flat) {
    flat.now == start.now + ticks
      and flat.pans[id].floor == puddle.floor
      and flat.pans[id].depth() == max(puddle.depth() - ticks * soak_per_tick, 0)
      and flat.pans[id].is_wet() == (ticks < lifetime)
      and (ticks < lifetime or flat.pans[id].dried_at == start.now + lifetime)
  }

  if ticks > 0 { dries_on_time(start, id, ticks - 1) }
}

// Only the lemma above calls this. To a proof, it's none if a tick doesn't return.
fn left_alone(start: Flat, ticks: Size) -> Flat? {
  if ticks == 0 { return copy start }
  var flat = try left_alone(start, ticks - 1)
  flat.tick()
  flat
}

// A shower falls faster than the crust can drink it, so its water stands where it lands.
pub fn Flat.rain_on(edit self, id: PolygonId, amount: Height) {
  claim @now == old @now
  claim @pans[id].surface == min(old @pans[id].surface + amount, highest_surface)
  claim keeps_its_moment(old @pans[id], @pans[id], @now)
  claim every other in 0..polygon_count { other == id or @pans[other] == (old @pans)[other] }

  @pans[id] = @pans[id].filled_to(@pans[id].surface + amount, @now)
  @crest = max(@crest, @pans[id].surface)
}

// Takes away all that showers have left on a polygon. The season's water is one body with the brine
// in the crust, so that stays.
pub fn Flat.blow_dry(edit self, id: PolygonId) {
  claim @now == old @now and @crest == old @crest
  claim is_blown_dry(old @pans[id], @pans[id], @now)
  claim every other in 0..polygon_count { other == id or @pans[other] == (old @pans)[other] }

  @pans[id] = @pans[id].filled_to(water_table(@now), @now)
}

// A puddle becomes a tile of the present, and the season's water is left at its own level. A tile
// or white salt is untouched. So no polygon gains water, and each keeps its moment.
pub spec fn is_blown_dry(before: Pan, after: Pan, now: Tick) -> Bool {
  if before.surface == before.floor {
    after == before
  } else if before.floor >= water_table(now) {
    after == Pan { ..before, surface: before.floor, dried_at: now }
  } else {
    after == Pan { ..before, surface: water_table(now) }
  }
}

// Lets each polygon that's too full spill toward its lowest neighbor.
pub fn Flat.run_off(edit self) {
  claim @now == old @now and @crest == old @crest
  claim water(@pans) == water(old @pans)
  claim every id in 0..polygon_count { keeps_its_moment((old @pans)[id], @pans[id], @now) }

  // Water only goes down: there's no height above which more of it stands than before.
  claim every height: Height { water_above(@pans, height) <= water_above(old @pans, height) }

  // A polygon that gains is left below a neighbor that's still over its ridges, and one that loses
  // keeps all that its own ridges hold.
  claim every id, pan in old @pans {
    @pans[id].surface <= pan.surface or is_fed(@pans, id, polygon_count)
  }

  claim every id, pan in old @pans { @pans[id].depth() >= min(pan.depth(), ridge_height) }

  // If a spill is due anywhere, the water does end lower. Otherwise none of it moves.
  claim if has_spill_due(old @pans, polygon_count) {
    energy(@pans) < energy(old @pans)
  } else {
    @pans == old @pans
  }

  level = water_table(@now)
  for id in 0..polygon_count {
    // A polygon spills only on its own turn, so one that has fed another can't fall below it later.
    invariant every to, pan in old @pans {
      @pans[to].surface <= pan.surface or is_fed(@pans, to, id)
    }

    invariant if has_spill_due(old @pans, id) {
      energy(@pans) < energy(old @pans)
    } else {
      @pans == old @pans
    }

    if @pans[id].surface > level and @pans[id].depth() > ridge_height {
      @spill(id, @lowest_around(id))
    }
  }
}

fn Flat.lowest_around(self, id: PolygonId) -> PolygonId {
  claim result == id or lattice.neighbors(id).has(result)
  claim every other in lattice.neighbors(id) { @pans[result].surface <= @pans[other].surface }

  var lowest = id
  for other in lattice.neighbors(id) {
    if @pans[other].surface < @pans[lowest].surface { lowest = other }
  }

  lowest
}

fn Flat.spill(edit self, from: PolygonId, to: PolygonId) {
  claim @now == old @now and @crest == old @crest
  claim water(@pans) == water(old @pans)
  claim every id in 0..polygon_count { keeps_its_moment((old @pans)[id], @pans[id], @now) }

  // Water never climbs: whatever it raises is left no higher than where it came from.
  claim every id in 0..polygon_count {
    @pans[id].surface <= max((old @pans)[id].surface, @pans[from].surface)
  }

  claim @pans[from].surface <= old @pans[from].surface
  claim every height: Height { water_above(@pans, height) <= water_above(old @pans, height) }
  claim if is_spill_due(old @pans[from], old @pans[to]) {
    energy(@pans) < energy(old @pans)
  } else {
    @pans == old @pans
  }

  (high, low) = (@pans[from], @pans[to])
  amount = min(high.depth() - ridge_height, high.surface - low.surface) / 3

  // A mere trickle would soak away at once, and make the polygon below flicker.
  if amount < 8 * soak_per_tick { return }
  @pans[from] = high.filled_to(high.surface - amount, @now)
  @pans[to] = low.filled_to(low.surface + amount, @now)
  prove @pans[from].surface == high.surface - amount and @pans[to].surface == low.surface + amount
  prove energy(old @pans) - energy(@pans) == 2 * amount * (high.surface - low.surface - amount)
}

spec fn water(pans: [Pan]) -> Int { pans.sum(pan => pan.surface - pan.floor) }

spec fn water_above(pans: [Pan], height: Int) -> Int {
  pans.sum(pan => max(pan.surface - max(pan.floor, height), 0))
}

// The water's potential energy, doubled.
spec fn energy(pans: [Pan]) -> Int {
  pans.sum(pan => pan.surface * pan.surface - pan.floor * pan.floor)
}

// Whether any of the first `count` polygons is beside this one, above it and over its own ridges.
spec fn is_fed(pans: [Pan], id: PolygonId, count: Int) -> Bool {
  any from in 0..count {
    lattice.neighbors(from).has(id)
      and pans[from].depth() > ridge_height
      and pans[from].surface > pans[id].surface
  }
}

// One polygon's water stands 1.2 mm or more above both its own ridges and the other's surface.
spec fn is_spill_due(from: Pan, to: Pan) -> Bool {
  from.surface >= max(from.floor + ridge_height, to.surface) + 120
}

// Whether that's so between any of the first `count` polygons and a neighbor.
spec fn has_spill_due(pans: [Pan], count: Int) -> Bool {
  any from in 0..count {
    any to in lattice.neighbors(from) { is_spill_due(pans[from], pans[to]) }
  }
}

// A polygon that has water, or has only just lost it, shows the present. Any other shows what it
// showed before. The ground itself doesn't move.
pub spec fn keeps_its_moment(before: Pan, after: Pan, now: Tick) -> Bool {
  was_covered = before.surface > before.floor or after.surface > after.floor
  after.floor == before.floor
    and after.shows(now) == (if was_covered { some(now) } else { before.dried_at })
}

pub fn Flat.is_time_to_shift(self) -> Bool {
  @now % calendar.ticks_per_year == calendar.ridges_shift
}

// Gives the flat its next shape.
pub fn Flat.shift_ridges(edit self, floors: [Floor]) {
  require floors.size == polygon_count
  proved require @is_time_to_shift()
  claim every id in 0..polygon_count { @pans[id] == Pan { ..(old @pans)[id], floor: floors[id] } }
  claim @now == old @now and @crest == old @crest

  // No mosaic is ever broken up, since the whole flat is under water before and after.
  claim every id in 0..polygon_count { (old @pans)[id].is_wet() and @pans[id].is_wet() }

  for id, edit pan in @pans { pan.floor = floors[id] }
}
