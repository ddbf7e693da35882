// The weather: the season's squalls, and the showers and gusts that the viewer calls.
import random
import shading { Vec2, noise, smoothstep, vec2 }
import ./calendar { Tick, ticks_per_second }
import ./crust
import ./flat { Flat, is_blown_dry, keeps_its_moment }
import ./lattice { PolygonId, polygon_count }
import ./patch { Patch }

// How much one drop of a shower deepens its polygon.
const drop_depth = 100

// A drop is seen for this long, from its fall to its last ripple.
pub const drop_ticks = 30

pub data Drop { at: Vec2, fell_at: Tick }

// `drops_due` has the number of drops that showers have still to let fall on each polygon.
pub type Weather { drops_due: List<Size>, pub readonly drops: List<Drop>, dice: random.Rng }
  where drops_due.size == polygon_count

pub fn Weather.new() -> Weather {
  Weather { drops_due: List.filled(polygon_count, 0), drops: [], dice: random.new(1) }
}

pub spec fn Weather.has_shower(self) -> Bool {
  any due in @drops_due { due > 0 }
}

pub spec fn Weather.has_shower_on(self, id: PolygonId) -> Bool { @drops_due[id] > 0 }

// Whether a shower or a gust on this patch reaches a polygon.
pub spec fn reaches(patch: Patch, sites: [Vec2], id: PolygonId) -> Bool {
  outwardness(sites[id], sites[crust.polygon_at(sites, patch.at)], patch.radius) < 1
}

// A shower is heaviest in the middle, so its pool dries from the rim inward, in rings of its own.
// The polygon that's pointed at gets the most, however small the radius.
pub fn Weather.call_shower(edit self, patch: Patch, sites: [Vec2]) {
  claim every id in 0..polygon_count {
    @has_shower_on(id) == (old @has_shower_on(id) or reaches(patch, sites, id))
  }

  middle = sites[crust.polygon_at(sites, patch.at)]
  for id, edit due in @drops_due {
    outward = outwardness(sites[id], middle, patch.radius)
    if outward < 1 { due = max(due, drops_at(outward)) }
  }
}

fn drops_at(outward: F32) -> Size {
  claim if outward < 1 { result > 0 }

  (13 - outward * 9).to_int_clamped(0, 13)
}

// A gust dries the polygons that such a shower would fall on, and blows away their drops.
pub fn Weather.send_gust(edit self, edit flat: Flat, patch: Patch, sites: [Vec2]) {
  claim flat.now == old flat.now and flat.crest == old flat.crest
  claim every id, pan in old flat.pans {
    if reaches(patch, sites, id) {
      is_blown_dry(pan, flat.pans[id], flat.now) and @drops_due[id] == 0
    } else {
      flat.pans[id] == pan and @drops_due[id] == (old @drops_due)[id]
    }
  }

  middle = sites[crust.polygon_at(sites, patch.at)]
  for id in 0..polygon_count {
    if outwardness(sites[id], middle, patch.radius) < 1 {
      @drops_due[id] = 0
      flat.blow_dry(id)
    }
  }
}

// This is 0.0 in the middle of a shower or a gust, and 1.0 at its rim.
fn outwardness(site: Vec2, middle: Vec2, radius: F32) -> F32 {
  (site - middle).length_squared() / (radius * radius)
}

pub fn Weather.tick(edit self, edit flat: Flat, sites: [Vec2]) {
  claim flat.now == old flat.now
  claim every id, pan in old flat.pans { keeps_its_moment(pan, flat.pans[id], flat.now) }

  // Rain takes no water away, and adds it only where a shower was called.
  claim every id, pan in old flat.pans { flat.pans[id].surface >= pan.surface }
  claim every id, pan in old flat.pans { (old @drops_due)[id] > 0 or flat.pans[id] == pan }
  claim if not old @has_shower() { not @has_shower() and identical(flat, old flat) }

  now = flat.now
  @drops.retain(drop => now - drop.fell_at < drop_ticks)
  if calendar.season(now) == :rains { @squall(now) }

  for id in 0..polygon_count {
    if @drops_due[id] > 0 and @dice.below(4) == 0 {
      @drops_due[id] -= 1
      flat.rain_on(id, drop_depth)
      at = sites[id] + (@random_point() - 0.5) * 0.7
      @drops.push(Drop { at, fell_at: now })
    }
  }
}

// The season's rain crosses the flat in patches. It sinks straight through the crust, so it only
// wets a polygon by raising the water table.
fn Weather.squall(edit self, now: Tick) {
  seconds = F32(now % calendar.ticks_per_year) / F32(ticks_per_second)
  seconds_left = F32(calendar.mirror_start / ticks_per_second) - seconds
  for _ in 0..70 {
    at = @random_point() * crust.size
    heaviness = smoothstep(0.38, 0.8, noise(at / 19 + vec2(-0.09, 0.02) * seconds)) + 0.03
    if F32(@dice.float()) < heaviness * smoothstep(0, 35, seconds_left) {
      @drops.push(Drop { at, fell_at: now })
    }
  }
}

fn Weather.random_point(edit self) -> Vec2 { vec2(F32(@dice.float()), F32(@dice.float())) }
