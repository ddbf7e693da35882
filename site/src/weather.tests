import ./crust { Crust }

test "a shower falls only within its radius, and most on the polygon that's pointed at" {
  // The last of these is beyond the edge, where a drag can go.
  at = each(vec2(40.3, 24.1), vec2(0, 0), vec2(95, 20))
  radius = each(F32(0.01), F32(0.6), F32(3.4))
  ground = Crust.of_year(1)
  var weather = Weather(), flat = Flat.new(ground.floors)
  weather.call_shower(at, radius, ground.sites)

  // The flat's own time stands still, so no water soaks away or runs off.
  for _ in 0..200 { weather.tick(edit flat, ground.sites) }
  middle = ground.sites[crust.polygon_at(ground.sites, at)]
  for id, site in ground.sites {
    (distance, depth) = ((site - middle).length(), flat.pans[id].depth())
    if distance == 0 {
      expect depth == 1300
    } else if distance < radius {
      expect 400 <= depth < 1300
    } else {
      expect depth == 0
    }
  }
}
