// What the picture of the flat shows.
import shading { Vec2, vec2 }
import test_tabs { TestColor, wait }
import ./calendar { water_table }
import ./flat { Flat }
import ./lattice { PolygonId, polygon_count }
import ./pan { Pan }
import ./reflections { expect_reflections, is_undisturbed }
import ./visit { Visit, difference, is_apricot, is_blue, is_dark, is_white, spread_over }

with test_tabs

test "at first there is only white salt, with ridges that are whiter still" {
  set_time_limit(3m)
  var visit = Visit()
  visit.wait_until(2)
  reds = visit.row(vec2(37, 25), 40).map(color => color.r)
  expect reds.all(red => red > 190)
  expect reds.any(red => red > 240) and reds.any(red => red < 230)
}

test "the sky appears in the lowest polygons, while the high ground stays white" {
  set_time_limit(3m)
  var visit = Visit()
  visit.wait_until(25)
  expect visit.share(pan => pan.floor < 1500, is_blue) > 0.5
  expect visit.share(pan => pan.floor > 2000, is_white) == 1.0
}

test "the flood hides the ground, and reflects clouds, then sunset, then stars" {
  set_time_limit(3m)
  var visit = Visit()
  visit.wait_until(142)
  expect visit.share(_ => true, is_blue) > 0.3 and visit.share(_ => true, is_white) > 0.0

  visit.wait_until(175)
  expect visit.share(_ => true, is_apricot) > 0.7

  // This row crosses a dozen polygons, and has no ridge or seam in it.
  sunset = visit.row(vec2(20, 2), 96)
  for k in 1..sunset.size { expect difference(sunset[k - 1], sunset[k]) < 14 }

  visit.wait_until(220)
  night = visit.row(vec2(50, 8), 160)
  expect night.count(is_dark) > 100
  expect night.any(color => color.g > 110)
}

fn dried_between(pan: Pan, first_second: Int, last_second: Int) -> Bool {
  pan.dried_at is some(tick) and first_second * 20 <= tick <= last_second * 20
}

test "each tile has the sky that it dried under, and looks the same at any later hour" {
  set_time_limit(12m)
  var visit = Visit()
  visit.wait_until(502)
  expect visit.share(pan => dried_between(pan, 298, 304), is_apricot) > 0.7
  expect visit.share(pan => dried_between(pan, 326, 342), is_dark) > 0.6
  expect visit.share(pan => dried_between(pan, 375, 392), is_blue) > 0.7

  tiles = visit.places(_ => true)
  at_noon = tiles.map(at => visit.color_at(at))
  visit.wait_until(563)
  expect tiles.map(at => visit.color_at(at)) == at_noon

  // The next year's rain takes the low tiles, and leaves the high ones.
  visit.wait_until(654)
  expect visit.share(pan => dried_between(pan, 436, 452), is_dark) == 0.0
  expect visit.share(pan => dried_between(pan, 326, 342), is_dark) > 0.6
}

test "flamingos are drawn where they wade and fly, and the waders have reflections" {
  set_time_limit(3m)
  var visit = Visit()
  visit.wait_until(49)
  birds = visit.twin.flock.birds
  expect birds.count(bird => bird.errand is :wading) == 11 and birds.size == 22
  var reflected = 0
  for bird in birds {
    lift = vec2(0, (1.4 + bird.height * 1.04) * 0.72)
    body = visit.color_at(bird.at - lift)
    expect body.r > 200 and body.r > body.g + 40
    if bird.errand is not :wading { continue }
    below = visit.color_at(bird.at + lift)
    if below.r > below.g { reflected += 1 }
  }

  // A bird by the shore has its reflection cut off by the salt.
  expect reflected >= 8
}

test "a shower is seen falling, and then rings the water" {
  set_time_limit(3m)
  var visit = Visit()
  visit.wait_until(172)
  start = vec2(27, 4)
  expect visit.rough_pixels(start) == 0

  visit.point_at(vec2(30, 4))
  visit.tab.pointer_down()
  wait(250ms)
  expect visit.rough_pixels(start) > 4  // No drop has landed yet, so these are its streaks.

  visit.wait_until(174)
  expect visit.rough_pixels(start + vec2(0, 2.5)) > 4  // The streaks lean away from this row.
}

test "a rainbow stands as the rains end, with red outside green, and then fades" {
  set_time_limit(3m)
  var visit = Visit()
  visit.wait_until(140)
  bow = visit.row(vec2(47, 16), 110)
  green = bow.find_where(color => color.g > max(color.r, color.b) + 10) else panic("no green")
  expect bow[green..].any(color => color.r > color.g + 10)

  visit.wait_until(166)
  expect not visit.row(vec2(47, 16), 110).any(color => color.g > max(color.r, color.b))
}

// Crystals show through any water that's shallower than this.
const clear_depth = 160

// The season's pools. No polygon of one touches a polygon of another.
fn pools(flat: Flat) -> List<List<PolygonId>> {
  var is_left = flat.pans.map(pan => pan.floor < water_table(flat.now))
  var all = List<List<PolygonId>>()
  for first in 0..polygon_count {
    var pool = List<PolygonId>(), edge: List<PolygonId> = [first]
    while edge.pop() is some(id) {
      if not replace(edit is_left[id], false) { continue }
      pool.push(id)
      edge.extend(lattice.neighbors(id))
    }

    if not pool.is_empty() { all.push(pool) }
  }

  all
}

test "separate pools and a shower's puddles reflect the one sky, with its clouds or its stars" {
  set_time_limit(12m)
  second = each(395, 436)  // 15:06 and 21:08.
  var visit = Visit()
  visit.wait_until(second - 6, draws: false)
  for at in visit.places(pan => pan.floor > 7000) {
    if at.y < 37 { visit.tap(at) }
  }

  visit.wait_until(second)

  flat = visit.twin.flat
  deep = visit.polygons(pan => pan.depth() >= clear_depth)
  wide = pools(flat).map(pool => pool.filter(id => deep.has(id))).filter(pool => pool.size >= 30)
  puddles = deep.filter(id => flat.pans[id].floor > water_table(flat.now))
  expect wide.size >= 3
  for water in wide + [puddles] { expect_reflections(visit, water) }
}

test "a tile holds the very clouds or stars that were over it as it dried, a shower's tile too" {
  set_time_limit(12m)
  var visit = Visit()
  visit.wait_until(495, draws: false)
  for x in 10..80 by 20 { visit.tap(vec2(F32(x), 20)) }
  visit.wait_until(540)

  // These dried at dusk, at night, by day, and after the showers.
  for (first, last) in [(298, 310), (326, 342), (370, 395), (496, 530)] {
    tiles = visit.polygons(pan => not pan.is_wet() and dried_between(pan, first, last))
    expect_reflections(visit, tiles)
  }
}

// This one compares two pictures, so it doesn't rely on the CPU's sky or crystals.
test "a tile looks as its water did in its last instant" {
  set_time_limit(48m)
  var visit = Visit(), last_seen = List<(Vec2, TestColor)>()
  for second in 280..400 by 10 {
    visit.wait_until(second)

    // These dry within a fifth of a second, in which the sky moves a little.
    for id in visit.polygons(pan => 0 < pan.depth() <= 9) {
      at = visit.twin.crust.sites[id]
      if is_undisturbed(visit.twin, at) { last_seen.push((at, visit.color_at(at))) }
    }
  }

  visit.wait_until(502)
  expect last_seen.size >= 10
  for (at, color) in last_seen { expect difference(visit.color_at(at), color) <= 6 }
}

test "last year's tiles keep their sky and their date, and the next mosaic has the new ridges" {
  set_time_limit(48m)
  var visit = Visit()

  // The clouds come round at 2,500 seconds.
  for (second, year) in [(640, 1), (1102, 2), (2440, 4), (2902, 5)] {
    visit.wait_until(second)
    tiles = visit.polygons(pan => pan.moment_kept() is some(tick) and calendar.year(tick) == year)
    expect_reflections(visit, tiles)
    above_bar = tiles.filter(id => visit.twin.crust.sites[id].y < 37)
    for id in spread_over(above_bar, 12) { visit.expect_caption(id) }
  }
}
