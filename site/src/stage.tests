import shading { round, vec2 }
import test_tabs { css, wait }
import ./calendar
import ./crust
import ./grain { CpuGrain }
import ./lattice { PolygonId }
import ./reflections { expect_reflections }
import ./salt { Spot }
import ./visit { Visit, is_blue, spread_over }

with test_tabs

pub type Move = pinch | two_fingers | shift_drag | arrows | narrow_window

// Each move begins with a pinch that doubles the scale about (20, 12), since the whole flat has
// nowhere to pan to. The corners are worked out by hand, at 16 pixels to a step.
pub fn move_view(edit visit: Visit, move: Move) {
  (tab, canvas) = (visit.tab, css("canvas"))
  tab.finger_down(canvas, 120.0, 96.0)
  tab.finger_down(canvas, 200.0, 96.0, finger: 2)
  tab.finger_move(canvas, 80.0, 96.0)
  tab.finger_move(canvas, 240.0, 96.0, finger: 2)
  if move == :two_fingers {
    tab.finger_move(canvas, 304.0, 128.0, finger: 2)
    tab.finger_move(canvas, 144.0, 128.0)
  }

  tab.finger_up()
  tab.finger_up(finger: 2)
  visit.zoom = 2
  match move {
    :pinch => visit.corner = vec2(10, 6)
    :two_fingers => visit.corner = vec2(6, 4)
    :shift_drag => {
      tab.key_down("shift")
      tab.point_at(canvas, 400.0, 200.0)
      tab.pointer_down()
      tab.point_at(canvas, 80.0, 40.0)
      tab.pointer_up()
      tab.key_up("shift")
      visit.corner = vec2(30, 16)
    }
    :arrows => {
      for _ in 0..3 { tab.press("right") }
      for _ in 0..5 { tab.press("down") }
      visit.corner = vec2(22, 18)
    }
    :narrow_window => {
      tab.resize(320, 384)
      visit.corner = vec2(20, 6)
    }
  }
}

test "once the view has moved, the picture and the caption show the tiles that are there" {
  set_time_limit(12m)
  var visit = Visit()
  move_view(edit visit, each(Move.all))

  // Any shower would have ended the greeting.
  expect visit.tab.is_visible("The Salt Keeps the Sky")
  visit.wait_until(502)

  // This part of the window is inside even the narrow one, and above the bar.
  sites = visit.twin.crust.sites
  tiles =
    visit.polygons(_ => true).filter(id => (sites[id] - visit.corner).max_abs_component() < 17)
  expect_reflections(visit, tiles)
  for id in spread_over(tiles, 12) { visit.expect_caption(id) }
}

test "once the view has moved, a finer shower lands under the pointer, or for R in the middle" {
  set_time_limit(12m)
  var visit = Visit()
  move_view(edit visit, each(Move.two_fingers, Move.shift_drag))
  visit.wait_until(495, draws: false)
  (tapped, middle) = (visit.corner + vec2(9, 8), visit.corner + vec2(20, 12))
  visit.tap(tapped)
  visit.tab.press("r")
  visit.twin.call_shower(middle, visit.shower_radius())
  visit.wait_until(520, draws: false)

  // With the whole flat in view, a shower reaches 3.36 steps.
  (sites, pans) = (visit.twin.crust.sites, visit.twin.flat.pans)
  for aim in [tapped, middle] {
    center = sites[crust.polygon_at(sites, aim)]
    for id, site in sites {
      distance = (site - center).length()
      if distance > 3.3 { continue }
      is_new = pans[id].dried_at is some(tick) and tick > 495 * 20
      may_get_runoff = lattice.neighbors(id)
        .any(from => (sites[from] - center).length() < 1.68 and pans[from].floor > pans[id].floor)
      if distance < 1.68 { expect is_new } else { expect may_get_runoff or not is_new }
      visit.expect_caption(id)
    }
  }
}

test "last year's tiles keep their sky and their date, and the next mosaic has the new ridges" {
  set_time_limit(48m)
  var visit = Visit()

  // The clouds come round at 2,500 seconds.
  for (second, year) in [(640, 1), (1102, 2), (2440, 4), (2902, 5)] {
    visit.wait_until(second)
    tiles = visit.polygons(pan => pan.moment_kept() is some(tick) and calendar.year(tick) == year)
    expect_reflections(visit, tiles)
    above_bar = tiles.filter(id => visit.twin.crust.sites[id].y < 37)
    for id in spread_over(above_bar, 12) { visit.expect_caption(id) }
  }
}

test "a tap that comes before the GPU has started rains where it landed" {
  set_time_limit(3m)
  visit = Visit()
  visit.tab.lose_gpu(missing_for: 1s)
  visit.tab.reload()
  visit.point_at(vec2(20, 12))
  visit.tab.pointer_down()
  visit.tab.pointer_up()
  wait(4s)
  visit.tab.set_gpu_drawing(true)
  wait(500ms)
  expect is_blue(visit.color_of_polygon(vec2(20, 12)))
}

test "right beside a ridge, the caption names the tile that's drawn under the mouse" {
  set_time_limit(6m)
  var visit = Visit()
  move_view(edit visit, :pinch)
  visit.wait_until(502, draws: false)
  pixel = visit.pixel_width()
  spots = List.filled_by(600, x => {
    Spot.new(
      visit.corner + vec2(F32(x) + 20, 100) * pixel,
      pixel,
      visit.twin.crust.sites,
      CpuGrain {},
    )
  })

  for spot in spread_over(spots.filter(spot => 0.005 < spot.ridge.distance < 0.05), 30) {
    visit.point_at(spot.at)
    caption = visit.tab.texts(css(".kept"))
    visit.expect_caption(spot.id)
    expect visit.tab.texts(css(".kept")) == caption
  }
}

test "the keys alone can find out when a tile dried, and rain on a corner of the flat" {
  set_time_limit(6m)
  var visit = Visit()
  visit.wait_until(495, draws: false)
  for key in ["+", "left", "up", "shift+left", "shift+up"] {
    for _ in 0..30 { visit.tab.press(key) }
  }

  expect visit.tab.count(css(".kept")) == 1
  visit.tab.press("r")
  visit.wait_until(497, draws: false)
  visit.tab.point_at(css("canvas"), 1.0, 1.0)
  expect visit.tab.count(css(".kept")) == 0
}

// Shift and an arrow move the keys' aim by a fortieth of the window. It starts from the middle
// whenever the mouse has been used.
fn aim_keys(visit: Visit, at: Vec2<F32>) {
  way = ((at - visit.corner) / crust.size * visit.zoom * 40 - 20).map(round)
  for (steps, key) in [(way.x, "right"), (-way.x, "left"), (way.y, "down"), (-way.y, "up")] {
    for _ in 0..steps.to_int_clamped(0, 40) { visit.tab.press("shift+{key}") }
  }
}

test "in every corner, the keys date the same tiles and call the same showers as the mouse" {
  set_time_limit(12m)
  var visit = Visit()
  visit.wait_until(495, draws: false)
  for _ in 0..10 { visit.tab.press("+") }
  for _ in 0..30 { visit.tab.press("up") }
  visit.zoom = 6
  for (key, corner) in [
    ("left", vec2(0, 0)), ("down", vec2(0, 1)), ("right", vec2(1, 1)), ("up", vec2(1, 0)),
  ] {
    for _ in 0..50 { visit.tab.press(key) }
    visit.corner = corner * crust.size * 5 / 6
    for id in spread_over(visit.polygons(_ => true), 2) {
      site = visit.twin.crust.sites[id]
      aim_keys(visit, site)
      visit.tab.press("r")
      visit.twin.call_shower(site, visit.shower_radius())
      visit.wait_until(visit.twin.flat.now / 20 + 14, draws: false)
      caption = visit.tab.texts(css(".kept"))
      visit.expect_caption(id)
      expect visit.tab.texts(css(".kept")) == caption
    }
  }
}

test "a ring shows where the keys aim, stays in the window, and goes when the mouse moves" {
  set_time_limit(3m)
  tab = Visit().tab
  expect tab.count(css(".ring")) == 0
  for _ in 0..25 { tab.press("shift+right") }
  for _ in 0..5 { tab.press("shift+up") }
  ring = tab.bounding_box(css(".ring"))
  expect ((ring.x + ring.width / 2.0).round(), (ring.y + ring.height / 2.0).round())
    == (640.0, 144.0)

  tab.press("shift+r")
  expect not tab.is_visible("The Salt Keeps the Sky")
  tab.point_at(css("canvas"), 100.0, 100.0)
  expect tab.count(css(".ring")) == 0
}
