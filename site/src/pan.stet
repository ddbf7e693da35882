// One polygon of salt. Its ridges make it a shallow pan, which holds either water or a moment.
import ./calendar { Tick }

pub const highest_floor = 10_000
pub const highest_surface = 16_000

pub type Floor = Int where 0 <= it <= highest_floor
pub type Height = Int where 0 <= it <= highest_surface

// `surface` is the top of the water, or the floor if there's none. `dried_at` and `wetted_at` are
// when each of those last happened.
pub data Pan { floor: Floor, surface: Height, dried_at: Tick? = none, wetted_at: Tick = 0 }

pub fn Pan.depth(self) -> Int { @surface - @floor }

pub fn Pan.is_wet(self) -> Bool { @surface > @floor }

// The moment whose sky is seen in this polygon, or none for white salt that has never been wet.
pub fn Pan.shows(self, now: Tick) -> Tick? {
  if @is_wet() { now } else { @dried_at }
}

// The moment that a tile holds. Water holds none, and nor does white salt.
pub fn Pan.moment_kept(self) -> Tick? {
  claim if @is_wet() {
    result is none
  } else {
    every now: Tick { result == @shows(now) }
  }

  if @is_wet() { none } else { @dried_at }
}

// The same pan with its water moved to this height. It notes the moment if that dries or wets it.
pub fn Pan.filled_to(self, height: Int, now: Tick) -> Pan {
  surface = height.clamp(@floor, highest_surface)
  ends_dry = surface == @floor
  Pan {
    floor: @floor,
    surface,
    dried_at: if @is_wet() and ends_dry { now } else { @dried_at },
    wetted_at: if @is_wet() or ends_dry { @wetted_at } else { now },
  }
}
