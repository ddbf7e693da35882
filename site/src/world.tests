import shading { vec2 }

test "a shower wets the spot, runs toward the hollow, and leaves new moments only where it went" {
  set_time_limit(2m)
  var world = World()
  world.advance(500.0)
  (before, spot) = (copy world.flat.pans, vec2(40, 10))
  for _ in 0..40 {
    world.call_shower(spot, 3)
    world.advance(0.1)
  }

  world.advance(40.0)
  expect not world.flat.pans.any(pan => pan.is_wet())

  var runoff_floors = List<Int>()
  for id, site in world.crust.sites {
    (distance, is_new) =
      ((site - spot).length(), world.flat.pans[id].dried_at != before[id].dried_at)
    if distance < 2 { expect is_new }
    if distance > 25 { expect not is_new }
    if distance > 5 and is_new { runoff_floors.push(before[id].floor) }
  }

  expect runoff_floors.size > 5
  expect runoff_floors.all(floor => floor < world.pan_at(spot).floor)
}

test "the ridges shift once a year, under the flood" {
  set_time_limit(2m)
  var world = World()
  for year in 1..=2 {
    world.advance(214.0)
    expect world.crust == Crust.of_year(year)
    world.advance(1.0)
    expect world.crust == Crust.of_year(year + 1)
    expect world.flat.pans.map(pan => pan.floor) == world.crust.floors
    world.advance(385.0)
  }
}
