import ./crust { Crust }

test "a shower falls only within its radius, and most on the polygon that's pointed at" {
  // The last of these is beyond the edge, where a drag can go.
  at = each(vec2(40.3, 24.1), vec2(0, 0), vec2(95, 20))
  radius = each(F32(0.01), F32(0.6), F32(3.4))
  ground = Crust.of_year(1)
  var weather = Weather(), flat = Flat.new(ground.floors)
  weather.call_shower(Patch { at, radius }, ground.sites)

  // The flat's own time stands still, so no water soaks away or runs off.
  for _ in 0..200 { weather.tick(edit flat, ground.sites) }
  middle = ground.sites[crust.polygon_at(ground.sites, at)]
  for id, site in ground.sites {
    (distance, depth) = ((site - middle).length(), flat.pans[id].depth())
    if distance == 0 {
      expect depth == 1300
    } else if distance < radius {
      expect 400 <= depth < 1300
    } else {
      expect depth == 0
    }
  }
}

test "a gust dries just the polygons that its shower would fall on, and blows away their drops" {
  set_time_limit(2m)
  at = each(vec2(40.3, 24.1), vec2(0, 0), vec2(95, 20))
  radius = each(F32(0.01), F32(0.6), F32(3.4))
  ground = Crust.of_year(1)
  var shower = Weather(), weather = Weather(), flat = Flat.new(ground.floors)
  shower.call_shower(Patch { at, radius }, ground.sites)

  // Every polygon is wet, and has more drops to come.
  weather.call_shower(Patch { at, radius: 200 }, ground.sites)
  for id in 0..polygon_count { flat.rain_on(id, 100) }
  flat.tick()
  (pans, drops_due) = (copy flat.pans, copy weather.drops_due)
  weather.send_gust(edit flat, Patch { at, radius }, ground.sites)
  for id, pan in flat.pans {
    if shower.drops_due[id] > 0 {
      expect pan.moment_kept() == 1 and weather.drops_due[id] == 0
    } else {
      expect pan == pans[id] and weather.drops_due[id] == drops_due[id] > 0
    }
  }
}
