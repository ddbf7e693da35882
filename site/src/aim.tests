// What the mouse, a finger's tap and the ring point at.
import shading { round, vec2 }
import test_tabs { css }
import ./camera { move_view }
import ./crust
import ./grain { CpuGrain }
import ./salt { Spot }
import ./visit { Visit, dried_at, left_spot, spread_over, the_middle, the_top }

with test_tabs

test "right beside a ridge, the caption names the tile that's drawn under the mouse" {
  set_time_limit(6m)
  var visit = Visit()
  move_view(edit visit, :pinch)
  visit.wait_until(502, draws: false)
  pixel = visit.pixel_width()
  spots = List.filled_by(600, x => {
    Spot.new(
      visit.corner + vec2(F32(x) + 20, 100) * pixel,
      pixel,
      visit.twin.crust.sites,
      CpuGrain {},
    )
  })

  for spot in spread_over(spots.filter(spot => 0.005 < spot.ridge.distance < 0.05), 30) {
    caption = visit.caption_at(spot.at)
    visit.expect_caption(spot.id)
    expect visit.caption() == caption
  }
}

test "the mouse's caption goes when fingers lift, until it moves, and when it's on the bar" {
  set_time_limit(12m)
  var visit = Visit(pixels_per_step: 16)
  visit.wait_until(502, draws: false)
  expect visit.caption_at(the_middle) == dried_at("08:27")
  visit.tab.press("p")
  for finger in [1, 2] {
    visit.finger_down(left_spot + vec2(5 * F32(finger), 0), finger: finger)
  }

  for finger in [1, 2] { visit.tab.finger_up(finger: finger) }
  expect visit.caption() is none and visit.is_on("Pause")
  expect visit.caption_at(the_middle + vec2(visit.pixel_width(), 0)) == dried_at("08:27")
  visit.tab.hover("Keep")
  expect visit.caption() is none
}

test "a tap dates a leaf's tile however the view moves, until the mouse moves or the album closes" {
  set_time_limit(12m)
  var visit = Visit(pixels_per_step: 16)
  tab = visit.tab
  visit.keep_at([502])
  tab.press("a")
  visit.finger_tap(the_middle)
  expect visit.caption() == dried_at("08:27")
  for key in ["+", "+", "+", "left"] { tab.press(key) }
  expect visit.caption() == dried_at("08:27")
  tab.press("0")
  expect visit.caption_at(the_top) == dried_at("13:35")
  visit.finger_tap(the_middle)
  expect visit.caption() == dried_at("08:27")
  tab.press("a")
  expect visit.bar() == "The mosaic, Year 1 · 12:24" and visit.caption() is none
}

test "a ring shows where the keys aim, stays in the window, and goes when the mouse moves" {
  set_time_limit(3m)
  visit = Visit()
  tab = visit.tab
  expect tab.count(css(".ring")) == 0
  for _ in 0..25 { tab.press("shift+right") }
  for _ in 0..5 { tab.press("shift+up") }
  box = tab.bounding_box(css(".ring"))
  expect ((box.x + box.width / 2.0).round(), (box.y + box.height / 2.0).round()) == (640.0, 144.0)

  tab.press("shift+r")
  expect not visit.shows_greeting()
  tab.point_at(css("canvas"), 100.0, 100.0)
  expect tab.count(css(".ring")) == 0
}

test "the keys alone can find out when a tile dried, and rain on a corner of the flat" {
  set_time_limit(6m)
  var visit = Visit()
  visit.wait_until(495, draws: false)
  for key in ["+", "left", "up", "shift+left", "shift+up"] {
    for _ in 0..30 { visit.tab.press(key) }
  }

  expect visit.caption() is not none
  visit.tab.press("r")
  visit.wait_until(497, draws: false)
  visit.tab.point_at(css("canvas"), 1.0, 1.0)
  expect visit.caption() is none
}

// Shift and an arrow move the keys' aim by a fortieth of the window. It starts from the middle
// whenever the mouse has been used.
fn aim_keys(visit: Visit, at: Vec2) {
  way = ((at - visit.corner) / crust.size * visit.zoom * 40 - 20).map(round)
  for (steps, key) in [(way.x, "right"), (-way.x, "left"), (way.y, "down"), (-way.y, "up")] {
    for _ in 0..steps.to_int_clamped(0, 40) { visit.tab.press("shift+{key}") }
  }
}

test "in every corner, the keys date the same tiles and call the same showers as the mouse" {
  set_time_limit(12m)
  var visit = Visit()
  visit.wait_until(495, draws: false)
  for _ in 0..10 { visit.tab.press("+") }
  for _ in 0..30 { visit.tab.press("up") }
  visit.zoom = 6
  for (key, corner) in [
    ("left", vec2(0, 0)), ("down", vec2(0, 1)), ("right", vec2(1, 1)), ("up", vec2(1, 0)),
  ] {
    for _ in 0..50 { visit.tab.press(key) }
    visit.corner = corner * crust.size * 5 / 6
    for id in spread_over(visit.polygons(_ => true), 2) {
      site = visit.twin.crust.sites[id]
      aim_keys(visit, site)
      visit.tab.press("r")
      visit.twin.call_shower(visit.patch_at(site))
      visit.wait_until(visit.twin.flat.now / 20 + 14, draws: false)
      caption = visit.caption()
      visit.expect_caption(id)
      expect visit.caption() == caption
    }
  }
}
