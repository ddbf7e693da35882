import shading { vec2 }
import test_tabs { css, wait }
import ./reflections { expect_reflections }
import ./visit { Visit, is_white }

with test_tabs

test "the album opens on its newest leaf, and turning stops at either end" {
  set_time_limit(6m)
  var visit = Visit()
  tab = visit.tab
  tab.press("a")
  expect visit.messages() == ["Nothing is kept yet."]
  visit.wait_until(403, draws: false)
  tab.press("k")
  visit.wait_until(650, draws: false)
  tab.press("k")

  tab.click("Album")
  expect visit.bar() == "Year 2 · 10:18, 3 of 3"
  for (key, bar) in [
    ("]", "Year 2 · 10:18, 3 of 3"),
    ("[", "Year 1, 2 of 3"),
    ("[", "Year 1 · 17:05, 1 of 3"),
    ("[", "Year 1 · 17:05, 1 of 3"),
    ("]", "Year 1, 2 of 3"),
    ("escape", "The rains, Year 2 · 10:18"),
    ("a", "Year 2 · 10:18, 3 of 3"),
  ] {
    tab.press(key)
    expect visit.bar() == bar
  }

  for (button, bar) in [
    ("Previous", "Year 1, 2 of 3"),
    ("Next", "Year 2 · 10:18, 3 of 3"),
    ("Back", "The rains, Year 2 · 10:18"),
  ] {
    tab.click(button)
    expect visit.bar() == bar
  }
}

test "a leaf that's opened at night is, pixel for pixel, the mosaic as it looked at noon" {
  set_time_limit(12m)
  var visit = Visit()
  visit.wait_until(500)
  places = visit.places(_ => true)
  (middles, across_ridges) = (places.map(at => visit.color_at(at)), visit.row(vec2(30, 20), 100))
  visit.tab.press("k")
  visit.tap(vec2(36, 20))
  visit.wait_until(563, draws: false)
  visit.tab.press("a")
  visit.draw()
  expect places.map(at => visit.color_at(at)) == middles
  expect visit.row(vec2(30, 20), 100) == across_ridges
}

test "an early leaf has the first ridges, white salt, and its pools as tiles of that instant" {
  set_time_limit(12m)
  var visit = Visit()
  visit.wait_until(25, draws: false)
  visit.tab.press("k")
  then = copy visit.twin
  visit.wait_until(502, draws: false)
  visit.tab.press("a")
  visit.draw()

  visit.twin = then
  expect visit.share(pan => not pan.is_wet(), is_white) == 1.0
  expect_reflections(visit, visit.polygons(pan => pan.is_wet()), is_leaf: true)
}
