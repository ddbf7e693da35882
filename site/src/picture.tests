import shading { Vec2, vec2 }
import test_tabs { TestColor }
import ./calendar { water_table }
import ./flat { Flat }
import ./lattice { PolygonId, polygon_count }
import ./reflections { expect_reflections, is_undisturbed }
import ./visit { Visit, difference, spread_over }

with test_tabs

// Crystals show through any water that's shallower than this.
const clear_depth = 160

// The season's pools. No polygon of one touches a polygon of another.
fn pools(flat: Flat) -> List<List<PolygonId>> {
  var is_left = flat.pans.map(pan => pan.floor < water_table(flat.now))
  var all = List<List<PolygonId>>()
  for first in 0..polygon_count {
    var pool = List<PolygonId>(), edge: List<PolygonId> = [first]
    while edge.pop() is some(id) {
      if not replace(edit is_left[id], false) { continue }
      pool.push(id)
      edge.extend(lattice.neighbors(id))
    }

    if not pool.is_empty() { all.push(pool) }
  }

  all
}

test "separate pools and a shower's puddles reflect the one sky, with its clouds or its stars" {
  set_time_limit(12m)
  second = each(395, 436)  // 15:06 and 21:08.
  var visit = Visit()
  visit.wait_until(second - 6, draws: false)
  for at in visit.places(pan => pan.floor > 7000) {
    if at.y < 37 { visit.tap(at) }
  }

  visit.wait_until(second)

  flat = visit.twin.flat
  deep = visit.polygons(pan => pan.depth() >= clear_depth)
  wide = pools(flat).map(pool => pool.filter(id => deep.has(id))).filter(pool => pool.size >= 30)
  puddles = deep.filter(id => flat.pans[id].floor > water_table(flat.now))
  expect wide.size >= 3
  for water in wide + [puddles] { expect_reflections(visit, water) }
}

test "a tile holds the very clouds or stars that were over it as it dried, a shower's tile too" {
  set_time_limit(12m)
  var visit = Visit()
  visit.wait_until(495, draws: false)
  for x in 10..80 by 20 { visit.tap(vec2(F32(x), 20)) }
  visit.wait_until(540)

  // These dried at dusk, at night, by day, and after the showers.
  for (first, last) in [(298, 310), (326, 342), (370, 395), (496, 530)] {
    tiles =
      visit.polygons(pan => pan.moment_kept() is some(tick) and first * 20 <= tick <= last * 20)
    expect_reflections(visit, tiles)
  }
}

// This one compares two pictures, so it doesn't rely on the CPU's sky or crystals.
test "a tile looks as its water did in its last instant" {
  set_time_limit(48m)
  var visit = Visit(), last_seen = List<(Vec2, TestColor)>()
  for second in 280..400 by 10 {
    visit.wait_until(second)

    // These dry within a fifth of a second, in which the sky moves a little.
    for id in visit.polygons(pan => 0 < pan.depth() <= 9) {
      at = visit.twin.crust.sites[id]
      if is_undisturbed(visit.twin, at) { last_seen.push((at, visit.color_at(at))) }
    }
  }

  visit.wait_until(502)
  expect last_seen.size >= 10
  for (at, color) in last_seen { expect difference(visit.color_at(at), color) <= 6 }
}

test "last year's tiles keep their sky and their date, and the next mosaic has the new ridges" {
  set_time_limit(48m)
  var visit = Visit()

  // The clouds come round at 2,500 seconds.
  for (second, year) in [(640, 1), (1102, 2), (2440, 4), (2902, 5)] {
    visit.wait_until(second)
    tiles = visit.polygons(pan => pan.moment_kept() is some(tick) and calendar.year(tick) == year)
    expect_reflections(visit, tiles)
    above_bar = tiles.filter(id => visit.twin.crust.sites[id].y < 37)
    for id in spread_over(above_bar, 12) { visit.expect_caption(id) }
  }
}
