import shading { vec2 }
import test_tabs { css, wait }
import ./reflections { expect_reflections }
import ./visit { Visit, dried_at, is_white, the_middle, the_top }

with test_tabs

test "the album opens on its newest leaf, and turning stops at either end" {
  set_time_limit(6m)
  var visit = Visit()
  tab = visit.tab
  tab.press("a")
  expect visit.messages() == ["Nothing is kept yet."]
  visit.keep_at([403, 650])

  tab.click("Album")
  expect visit.bar() == "Year 2 · 10:18, 3 of 3"
  for (key, bar) in [
    ("]", "Year 2 · 10:18, 3 of 3"),
    ("[", "Year 1, 2 of 3"),
    ("[", "Year 1 · 17:05, 1 of 3"),
    ("[", "Year 1 · 17:05, 1 of 3"),
    ("]", "Year 1, 2 of 3"),
    ("escape", "The rains, Year 2 · 10:18"),
    ("a", "Year 2 · 10:18, 3 of 3"),
  ] {
    tab.press(key)
    expect visit.bar() == bar
  }

  for (button, bar) in [
    ("Previous", "Year 1, 2 of 3"),
    ("Next", "Year 2 · 10:18, 3 of 3"),
    ("Back", "The rains, Year 2 · 10:18"),
  ] {
    tab.click(button)
    expect visit.bar() == bar
  }
}

test "a leaf that's opened at night is, pixel for pixel, the mosaic as it looked at noon" {
  set_time_limit(12m)
  var visit = Visit()
  visit.wait_until(500)
  places = visit.places(_ => true)
  (middles, across_ridges) = (places.map(at => visit.color_at(at)), visit.row(vec2(30, 20), 100))
  visit.tab.press("k")
  visit.tap(vec2(36, 20))
  visit.wait_until(563, draws: false)
  visit.tab.press("a")
  visit.draw()
  expect places.map(at => visit.color_at(at)) == middles
  expect visit.row(vec2(30, 20), 100) == across_ridges
}

test "an early leaf has the first ridges, white salt, and its pools as tiles of that instant" {
  set_time_limit(12m)
  var visit = Visit()
  visit.keep_at([25])
  then = copy visit.twin
  visit.wait_until(502, draws: false)
  visit.tab.press("a")
  visit.draw()

  visit.twin = then
  expect visit.caption_at(the_top) is none
  expect visit.share(pan => not pan.is_wet(), is_white) == 1.0
  expect_reflections(visit, visit.polygons(pan => pan.is_wet()), is_leaf: true)
}

test "a shower after Keep changes the year's leaf, and not the one that was kept" {
  set_time_limit(6m)
  var visit = Visit()
  tab = visit.tab
  visit.keep_at([502])
  expect visit.messages() == ["Kept."]
  visit.keep_at([526])
  expect visit.messages() == ["Already in the album."]
  tab.press("r")
  visit.wait_until(650, draws: false)

  tab.press("a")
  for (bar, caption) in [
    ("Year 1, 2 of 2", dried_at("18:00")),
    ("Year 1 · 12:24, 1 of 2", dried_at("08:27")),
  ] {
    expect visit.bar() == bar
    expect visit.caption_at(the_middle) == caption
    expect visit.caption_at(the_top) == dried_at("13:35")
    tab.click("Previous")
  }
}

test "nothing that's done in the album changes the flat's moment, pace, view or tiles" {
  set_time_limit(12m)
  var visit = Visit()
  tab = visit.tab
  visit.keep_at([502])
  places = visit.places(_ => true).filter(at => at.y < 30)
  zoomed_out = places.map(at => visit.caption_at(at))
  for key in ["+", "+", "left"] { tab.press(key) }
  zoomed_in = places.map(at => visit.caption_at(at))
  expect zoomed_in != zoomed_out

  tab.press("h")
  tab.press("a")
  expect places.map(at => visit.caption_at(at)) == zoomed_out
  wait(1m)
  for key in ["r", "p", "d", "h", "h", "k", "+", "down"] { tab.press(key) }
  visit.point_at(the_middle)
  tab.pointer_down()
  tab.pointer_up()
  tab.pointer_down()
  visit.point_at(vec2(30, 20))
  wait(1s)
  expect visit.bar() == "Year 1 · 12:24, 1 of 1" and visit.messages().is_empty()

  // The button is still down, but the drag doesn't go on to move the flat.
  tab.press("escape")
  expect visit.bar() == "The mosaic, Year 1 · 12:24"
  expect visit.is_on("Hurry")
  expect places.map(at => visit.caption_at(at)) == zoomed_in
  tab.pointer_up()

  tab.press("h")
  tab.press("0")
  visit.wait_until(590, draws: false)
  expect visit.caption_at(the_middle) == dried_at("08:27")
  tab.press("k")
  expect visit.messages() == ["Already in the album."]
}

test "in a leaf, a drag moves the view, which turning keeps, and a tap or the ring dates a tile" {
  set_time_limit(6m)
  var visit = Visit()
  (tab, canvas) = (visit.tab, css("canvas"))
  visit.keep_at([403, 404])
  tab.press("a")
  visit.finger_tap(the_middle)
  expect tab.texts(css(".notice")) == ["Under water at 17:10, year 1"]  // There's no hint.
  tab.press("[")
  expect tab.texts(css(".notice")) == ["Under water at 17:05, year 1"]

  // Six times as near, the top is dragged into view, across by a mouse and down by a finger.
  for _ in 0..10 { tab.press("+") }
  for _ in 0..4 {
    tab.point_at(canvas, 100.0, 100.0)
    tab.pointer_down()
    tab.point_at(canvas, 340.0, 100.0)
    tab.pointer_up()
    tab.finger_down(canvas, 100.0, 20.0)
    tab.finger_move(canvas, 100.0, 280.0)
    tab.finger_up()
  }

  tab.press("]")
  for _ in 0..15 { tab.press("shift+up") }
  expect tab.texts(css(".notice")) == [dried_at("13:35")]
  (visit.corner, visit.zoom) = (vec2(40.0 / 3.0, 0), 6)
  expect visit.caption_at(the_top) == dried_at("13:35")
}

test "Remove asks first, and then shows the next leaf, else the previous one, else the flat" {
  set_time_limit(3m)
  var visit = Visit()
  tab = visit.tab
  visit.keep_at([13, 26, 39])
  tab.press("a")
  tab.press("[")
  tab.click("Remove")
  expect tab.is_visible("Remove this leaf?") and tab.has_text(css("dialog"), "Year 1 · 09:12")
  tab.click("Cancel")
  tab.click("Remove")
  tab.press("escape")
  expect visit.bar() == "Year 1 · 09:12, 2 of 3"

  for bar in ["Year 1 · 09:48, 2 of 2", "Year 1 · 08:36, 1 of 1", "The rains, Year 1 · 09:48"] {
    visit.remove_leaf()
    expect visit.bar() == bar
  }

  tab.press("a")
  expect visit.messages().has("Nothing is kept yet.")
}

test "Escape goes back even while a tooltip shows, and a bracket turns even with AltGr" {
  set_time_limit(3m)
  var visit = Visit()
  tab = visit.tab
  visit.keep_at([13, 26])
  tab.click("Album")
  tab.press("ctrl+alt+[")
  expect visit.bar() == "Year 1 · 08:36, 1 of 2"

  tab.hover("Remove")
  wait(1s)
  expect tab.count(css(".floating-panel")) == 1
  tab.press("escape")
  expect visit.bar() == "The rains, Year 1 · 09:12"
}
