// When to tell the viewer that a shower on dry salt will dry under the sunset.
import ./calendar { water_table }
import ./flat { Flat }
import ./lattice { polygon_count }
import ./pace { dusk_hour }

// The hint comes as a dusk of the first year begins, once the drying has bared most of the salt.
pub fn is_shown(flat: Flat) -> Bool {
  // It never shows while the season's water covers half of the polygons or more.
  claim if result {
    flat.pans.count(pan => pan.floor < water_table(flat.now)) * 2 < polygon_count
  }

  calendar.drying_start < flat.now < calendar.ticks_per_year
    and dusk_hour <= calendar.hour(F64(flat.now)) < dusk_hour + 0.6
    and left_dry_by_season(flat) > polygon_count / 2
}

// This goes by the ground, so a polygon that only a shower has wetted still counts.
fn left_dry_by_season(flat: Flat) -> Int {
  level = water_table(flat.now)
  flat.pans.count(pan => pan.floor >= level)
}

// Showers and their runoff change neither the time nor the ground, so they can't make it vanish.
pub proof fn ignores_showers(flat: Flat, showered: Flat) {
  require showered.now == flat.now
  require every id in 0..polygon_count { showered.pans[id].floor == flat.pans[id].floor }
  claim is_shown(showered) == is_shown(flat)
}
