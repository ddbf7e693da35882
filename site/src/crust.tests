test "the quick search finds the same polygon and ridge as a look at every site" {
  sites = Crust.of_year(each(1, 2, 1_000_000)).sites
  for k in 0..500 {
    point = vec2(random(2 * k), random(2 * k + 1)) * size
    (at, id) = (wobbled(point), polygon_at(sites, point))
    expect (at - point).length() < 0.06
    expect sites.min_by(site => (site - at).length()) == sites[id]

    distances = sites.filter(site => site != sites[id]).map(site => {
      ((site - at).length_squared() - (sites[id] - at).length_squared())
        / (2 * (site - sites[id]).length())
    })

    expect (nearest_ridge(sites, id, point).distance - (distances.min() else 9)).abs() < 0.001
  }
}

test "each year has its own ridges and hollows" {
  (first, second) = (Crust.of_year(1), Crust.of_year(2))
  ids = List.filled_by(polygon_count, id => id)
  expect ids.all(id => first.sites[id] != second.sites[id])
  expect ids.count(id => (first.floors[id] - second.floors[id]).abs() > 1000) > polygon_count / 2
}

test "the neighbors that a polygon can spill into are those that lie around it in the picture" {
  // Each year's sites stray, so their mean is near their place in the lattice.
  var homes = List.filled(polygon_count, Vec2.zero())
  for year in 1..=20 {
    for id, site in Crust.of_year(year).sites { homes[id] += site / 20 }
  }

  for id in 0..polygon_count by 11 {
    around = lattice.neighbors(id)
    for other, home in homes {
      if other != id {
        expect around.has(other) == ((home - homes[id]).length() < 1.37)
      }
    }
  }
}
