// Where the flamingos go. They come with the rains, follow the water as it shrinks, and leave
// before the last pool dries.
import math { tau }
import shading { Vec2, direction, random, tanh, vec2 }
import ./calendar { Tick, ticks_per_second }
import ./crust { Crust }
import ./flamingo { Flamingo }
import ./flat { Flat }
import ./patch { Patch }

const birds_per_skein = 11

// The seconds of the year at which a skein flies in.
const arrivals = [16, 42, 70, 100]

// A bird lands only in deep water, turns back from the shallows, and flies up before it's stranded.
const landing_depth = 700
const shallow_depth = 900
const least_depth = 120

// The waders drift east and back again in this time.
const wander_ticks = 120 * ticks_per_second

// Once it's this far from the middle of the flat, a bird that's leaving is out of sight.
const horizon: F32 = 60

pub type Flock { pub readonly birds: List<Flamingo> }

pub fn Flock.new() -> Flock { Flock { birds: [] } }

// The lasting water, as the birds see it. They take no notice of what a shower leaves.
pub type Pools { crust: read Crust, level: Int, now: Tick }

pub fn Pools.new(crust: Crust, flat: Flat) -> Pools {
  Pools { crust, level: calendar.water_table(flat.now), now: flat.now }
}

fn Pools.depth_at(self, at: Vec2) -> Int {
  @level - @crust.floors[crust.polygon_at(@crust.sites, at)]
}

// It's standing, and the season's water doesn't reach its feet.
spec fn is_stranded(bird: Flamingo, pools: Pools) -> Bool {
  bird.errand is :wading and pools.depth_at(bird.at) <= 0
}

// Of many random places, the nearest that's deep enough to land in.
fn Pools.landing_near(self, wanted: Vec2, seed: Int) -> Vec2? {
  places = List.filled_by(200, k => (random_point(seed * 200 + k) * 0.84 + 0.08) * crust.size)
  places.filter(at => @depth_at(at) >= landing_depth).min_by(at => (at - wanted).length())
}

// The way toward deeper water.
fn Pools.downhill(self, at: Vec2) -> Vec2 {
  across = @depth_at(at + vec2(2, 0)) - @depth_at(at - vec2(2, 0))
  down = @depth_at(at + vec2(0, 2)) - @depth_at(at - vec2(0, 2))
  vec2(F32(across), F32(down)).normalize_or_zero()
}

fn random_point(seed: Int) -> Vec2 { vec2(random(seed * 2), random(seed * 2 + 1)) }

// Brings in a skein, in a V from the west, if one is due at this tick.
pub fn Flock.welcome(edit self, pools: Pools) {
  if not arrivals.any(second => second * ticks_per_second == pools.now % calendar.ticks_per_year) {
    return
  }

  choices = List.filled_by(6, k => random_point(pools.now + k) * crust.size)
  emptiest = choices.max_by(at => @birds.map(bird => (bird.at - at).length()).min() else 0)
  wanted = if @birds.is_empty() { crust.size / 2 } else { emptiest else return }
  goal = pools.landing_near(wanted, pools.now) else return
  for k in 0..birds_per_skein {
    rank = F32(k - birds_per_skein / 2)
    start = vec2(-5 - rank.abs() * 2.8, goal.y + rank * 2.2)
    spot = goal + vec2(random(pools.now + k) * 8 - 4, rank * 0.8)
    @birds.push(Flamingo.arriving(pools.now * 7 + k, start, spot))
  }
}

pub fn Flock.step(edit self, pools: Pools, seconds: F32) {
  claim every bird in @birds { not is_stranded(bird, pools) }

  waders = @birds.filter(bird => bird.errand is :wading)
  for k, edit bird in @birds {
    invariant every done in 0..k { not is_stranded(@birds[done], pools) }

    match bird.errand {
      :wading => bird.wade(wish(bird, waders, pools), seconds)
      :flying_to(goal) => {
        bird.fly(goal, seconds)
        if (goal - bird.at).length() < 0.05 { bird.errand = :wading }
      }
      :leaving => bird.fly(bird.at + vec2(40, -14), seconds)
    }

    if has_stayed_long_enough(bird, pools) { bird.errand = :leaving }
    keep_to_water(edit bird, pools, pools.now + k)
  }

  @birds.retain(
    bird => bird.errand is not :leaving or (bird.at - crust.size / 2).length() < horizon
  )
}

// The flock leaves in four parties as the water falls, so that the last pools aren't crowded.
fn has_stayed_long_enough(bird: Flamingo, pools: Pools) -> Bool {
  party = (bird.quirk * 4).to_int_clamped(0, 3)
  calendar.season(pools.now) == :drying and pools.level < 900 + party * 1600
}

// If the place where it stands or means to land is nearly dry, it looks for another.
fn keep_to_water(edit bird: Flamingo, pools: Pools, seed: Int) {
  claim not is_stranded(bird, pools)

  place = match bird.errand {
    :wading => bird.at
    :flying_to(goal) => goal
    :leaving => return
  }

  if pools.depth_at(place) >= least_depth { return }
  bird.errand = if pools.landing_near(place, seed) is some(goal) {
    :flying_to(goal)
  } else {
    :leaving
  }
}

// The way that a wader wants to walk: with its neighbors but not into them, and away from the shore
// and the edge of the picture.
fn wish(bird: Flamingo, waders: [Flamingo], pools: Pools) -> Vec2 {
  // It wanders mostly across the picture, where its profile shows best.
  whim = direction(F32(pools.now % wander_ticks) / F32(wander_ticks) * tau + bird.quirk * 3)
  var sum = vec2(tanh(whim.x * 6) * 1.3, whim.y * 0.3)
  for other in waders {
    away = bird.at - other.at
    if away.length() < 4 { sum += away.normalize_or_zero() * (4 - away.length()) }
    if away.length() < 9 { sum += direction(other.heading) * 0.1 - away * 0.012 }
  }

  if pools.depth_at(bird.at) < shallow_depth { sum += pools.downhill(bird.at) * 3 }
  sum + bird.at.max(vec2(7, 7)).min(crust.size - 7) - bird.at
}

// Puts up the birds that a shower falls on, and they settle again a little way off.
pub fn Flock.startle(edit self, shower: Patch, pools: Pools) {
  claim @birds.size == old @birds.size
  claim every k, bird in @birds {
    bird.errand is :flying_to(_) or identical(bird, (old @birds)[k])
  }

  for k, edit bird in @birds {
    away = bird.at - shower.at
    if bird.errand is not :wading or away.length() > shower.radius + 2 { continue }
    goal = pools.landing_near(bird.at + away.normalize_or_zero() * 20, pools.now + k) else continue
    bird.errand = :flying_to(goal)
  }
}
