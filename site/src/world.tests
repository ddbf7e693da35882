import shading { random, vec2 }
import ./grain { CpuGrain }
import ./salt { Spot }

test "a shower wets the spot, runs toward the hollow, and leaves new moments only where it went" {
  set_time_limit(2m)
  var world = World()
  world.advance(500.0)
  (before, spot) = (copy world.flat.pans, vec2(40, 10))
  for _ in 0..40 {
    world.call_shower(Patch { at: spot, radius: 3 })
    world.advance(0.1)
  }

  world.advance(40.0)
  expect not world.flat.pans.any(pan => pan.is_wet())

  var runoff_floors = List<Int>()
  for id, site in world.crust.sites {
    (distance, is_new) =
      ((site - spot).length(), world.flat.pans[id].dried_at != before[id].dried_at)
    if distance < 2 { expect is_new }
    if distance > 25 { expect not is_new }
    if distance > 5 and is_new { runoff_floors.push(before[id].floor) }
  }

  expect runoff_floors.size > 5
  expect runoff_floors.all(floor => floor < world.pan_at(spot).floor)
}

test "the ridges shift once a year, under the flood" {
  set_time_limit(2m)
  var world = World()
  for year in 1..=2 {
    world.advance(214.0)
    expect world.crust == Crust.of_year(year)
    world.advance(1.0)
    expect world.crust == Crust.of_year(year + 1)
    expect world.flat.pans.map(pan => pan.floor) == world.crust.floors
    world.advance(385.0)
  }
}

test "flamingos come every year, never stand on dry salt, and are gone with the water" {
  set_time_limit(3m)
  var world = World()
  for quarter in 1..=4 * 600 * 4 {
    world.advance(0.25)
    waders = world.flock.birds.filter(bird => bird.errand is :wading)
    expect waders.all(bird => world.pan_at(bird.at).is_wet())
    expect waders.all(bird => 0 < bird.at.x < crust.size.x and 0 < bird.at.y < crust.size.y)
    if quarter % 2400 == 150 * 4 { expect waders.size == 44 }
    if quarter % 2400 == 455 * 4 { expect 0 < waders.size < 22 }
    if quarter % 2400 == 520 * 4 { expect world.flock.birds.is_empty() }
  }
}

test "a shower puts up only the flamingos under it, and they land again" {
  var world = World()
  world.advance(150.0)
  spot = world.flock.birds[0].at
  world.call_shower(Patch { at: spot, radius: 3 })
  for bird in world.flock.birds {
    expect (bird.errand is :wading) == ((bird.at - spot).length() > 5)
  }

  world.advance(20.0)
  expect world.flock.birds.all(bird => bird.errand is :wading)
}

test "however the viewer rains, the water settles again, and no flamingo is left on dry salt" {
  set_time_limit(3m)
  var world = World()
  world.advance(each(0.0, 60.0, 205.0, 400.0, 590.0))
  for k in 0..60 {
    // Some of these are beyond the edges, where a drag can go.
    at = (vec2(random(2 * k), random(2 * k + 1)) * 1.4 - 0.2) * crust.size
    world.call_shower(Patch { at, radius: F32(k % 6) + 0.1 })
    world.advance(0.31)
    expect world.flock.birds.all(
      bird => bird.errand is not :wading or world.pan_at(bird.at).is_wet()
    )
  }

  expect not world.flat.is_settled()
  world.advance(340.0)
  expect world.flat.is_settled()
}

test "a gust leaves the season's water, and its flamingos, as they were" {
  set_time_limit(3m)
  var world = World()
  world.advance(each(60.0, 214.95, 403.0))
  (before, spot) = (copy world, world.flock.birds[0].at)
  world.send_gust(Patch { at: spot, radius: 3.4 })
  expect world.flat == before.flat and world.flock == before.flock

  world.call_shower(Patch { at: spot, radius: 3.4 })
  world.advance(1.0)
  level = water_table(world.flat.now)
  expect world.pan_at(spot).surface > level
  world.send_gust(Patch { at: spot, radius: 3.4 })
  expect world.pan_at(spot).surface == level and world.pan_at(spot).is_wet()
}

test "later rain or runoff wets a gust's tile again" {
  set_time_limit(2m)
  var world = World()
  world.advance(500.0)
  spot = vec2(40, 10)
  world.advance(4.0, held: [Patch { at: spot, radius: 3 }])

  // So fine a gust leaves a hole among polygons that are over their ridges.
  world.send_gust(Patch { at: spot, radius: 0.01 })
  expect world.pan_at(spot).moment_kept() == 504 * 20
  world.advance(0.05)
  expect world.pan_at(spot).is_wet()

  world.send_gust(Patch { at: spot, radius: 30 })
  world.advance(10.0)
  expect world.pan_at(spot).moment_kept() == 504 * 20 + 1
  world.call_shower(Patch { at: spot, radius: 3 })
  world.advance(2.0)
  expect world.pan_at(spot).is_wet()
}

fn World.in_year(year: Int) -> World {
  crust = Crust.of_year(year)
  World { crust, flat: flat.white_in_year(year, crust.floors), weather: Weather(), flock: Flock() }
}

// A page that's left open reaches these after a day, a month and nineteen years.
test "a late year has its flood, its flamingos, new ridges and a mosaic of every hour" {
  set_time_limit(3m)
  year = each(145, 4321, 1_000_000)
  var world = World.in_year(year)
  first_sites = copy world.crust.sites
  for second in 1..=599 {
    world.advance(1.0)
    waders = world.flock.birds.filter(bird => bird.errand is :wading)
    expect waders.all(bird => world.pan_at(bird.at).is_wet())
    if second == 150 {
      expect waders.size == 44 and world.flat.pans.all(pan => pan.is_wet())
    }
  }

  expect world.flock.birds.is_empty() and world.weather.drops.is_empty()
  var tiles_by_hour = [0; 24]
  for id, pan in world.flat.pans {
    tick = pan.dried_at else panic("a polygon has no moment")
    expect not pan.is_wet() and calendar.year(tick) == year
    expect world.crust.sites[id] != first_sites[id]
    tiles_by_hour[calendar.hour(F64(tick)).to_int_clamped(0, 23)] += 1
  }

  expect tiles_by_hour.all(tiles => tiles > 30)
}

test "any place is in the same polygon for the picture, the world and the finest shower" {
  set_time_limit(3m)
  start = World.in_year(each(1, 2, 145))
  for k in 0..300 {
    at = vec2(random(2 * k), random(2 * k + 1)) * crust.size
    drawn = Spot.new(at, 0.01, start.crust.sites, CpuGrain {}).id
    expect start.pan_at(at) == start.flat.pans[drawn]

    var world = copy start
    world.call_shower(Patch { at, radius: 0.01 })
    while world.flat.is_settled() and world.flat.now < start.flat.now + 59 { world.advance(0.05) }
    expect world.flat.pans[drawn].is_wet()
  }
}
