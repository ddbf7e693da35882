import shading { vec2 }
import ./pan { Floor }
import ./patch { Patch }
import ./world { World }

// Taps sixty spots all over the picture, and gives the share of them that dry before night falls.
fn share_drying_by_night(take world: World) -> F64 {
  called_at = world.flat.now
  spots = List.filled_by(60, k => vec2(F32(k % 10), F32(k / 10)) * 8 + 4)
  for spot in spots { world.call_shower(Patch { at: spot, radius: 3.4 }) }
  while calendar.hour(world.time()) < 19.5 { world.advance(0.25) }

  dried = spots.count(spot => {
    pan = world.pan_at(spot)
    not pan.is_wet() and pan.dried_at is some(tick) and tick > called_at
  })

  F64(dried) / F64(spots.size)
}

test "whenever the hint shows, following it works for most of the picture" {
  set_time_limit(3m)
  var world = World(), tries = 0
  for _ in 0..300 {
    world.advance(2.0)
    if not is_shown(world.flat) { continue }
    expect share_drying_by_night(world) > 0.5
    tries += 1
  }

  expect tries > 0
}

test "in two years, the hint shows only from 17:00 to 17:36 of the first year's last two dusks" {
  set_time_limit(3m)
  var world = World()
  while world.flat.now < 2 * calendar.ticks_per_year {
    world.advance(0.05)
    expect is_shown(world.flat) == (world.flat.now is 8040..=8184 | 10_500..=10_644)
  }
}

test "exactly half dry is too few, and ground that's level with the water is dry" {
  dusk = 402 * calendar.ticks_per_second
  (dry, is_enough) = each((2520, false), (2521, true))
  level = water_table(dusk)
  var flat =
    Flat.new(List.filled_by(polygon_count, id => Floor(if id < dry { level } else { level - 1 })))
  while flat.now < dusk { flat.tick() }
  expect flat.pans.count(pan => not pan.is_wet()) == dry
  expect is_shown(flat) == is_enough
}
