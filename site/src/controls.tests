// The two bars, and the keys that choose a pace.
import test_tabs { BrowserTab, becomes_true, css, wait }
import ./visit { Visit, dried_at }

with test_tabs

// The bar's words and its five buttons are side by side, inside the bar and inside the window.
fn expect_bar_fits(tab: BrowserTab, width: Int) {
  bar = tab.bounding_box(css(".controls"))
  expect bar.x >= 0.0 and bar.x + bar.width <= F64(width) and bar.y + bar.height <= 740.0
  parts = tab.bounding_boxes(css(".date, .controls button"))
  expect parts.size == 6 and not tab.overflows_horizontally(css(".date, .controls button"))
  var left = bar.x
  for part in parts {
    expect left <= part.x + 0.1 and part.width >= 36.0
    left = part.x + part.width
  }

  expect left <= bar.x + bar.width
}

test "both bars fit a window of any width from a phone's up" {
  set_time_limit(6m)
  var visit = Visit(has_touch_screen: each(false, true))
  visit.keep_at([240])  // "The dry season" is the longest heading.
  for width in [360, 447, 448, 640, 735, 736, 1280] {
    visit.tab.resize(width, 740)
    for _ in 0..2 {
      expect_bar_fits(visit.tab, width)
      visit.tab.press("a")
    }
  }
}

test "on a phone, a finger keeps a leaf, dates it, saves it and removes it" {
  set_time_limit(12m)
  var visit = Visit(has_touch_screen: true)
  (tab, canvas) = (visit.tab, css("canvas"))
  tab.resize(360, 740)
  visit.wait_until(502, draws: false)
  tab.tap("Keep")
  tab.tap("Album")
  tab.finger_down(canvas, 180.0, 370.0)
  tab.finger_up()
  expect visit.caption() == dried_at("08:27")

  tab.finger_down(canvas, 100.0, 200.0)
  tab.finger_down(canvas, 140.0, 200.0, finger: 2)
  tab.finger_move(canvas, 240.0, 200.0, finger: 2)
  tab.finger_up(finger: 2)
  tab.finger_up()
  tab.tap("Save picture")
  expect becomes_true(5s, () => tab.downloads().map(file => file.name) == ["salt-year-1-1224.png"])

  tab.tap("Remove")
  tab.tap("Cancel")
  expect visit.bar() == "Year 1 · 12:24, 1 of 1"
  tab.finger_down(canvas, 180.0, 370.0)
  tab.finger_up()
  tab.tap("Remove")
  tab.tap(css("dialog button", text: "Remove"))
  expect visit.bar() == "The mosaic, Year 1 · 12:24" and visit.caption() is none

  // The taps called no rain, or this would have a wet or a newer tile.
  visit.wait_until(504, draws: false)
  tab.point_at(canvas, 180.0, 370.0)
  expect visit.caption() == dried_at("08:27")
  tab.reload()
  tab.tap("Album")
  expect visit.messages() == ["Nothing is kept yet."]
}

test "the bar names each season, with the year and the time" {
  set_time_limit(3m)
  var visit = Visit()
  expect visit.bar() == "White salt, Year 1 · 08:03"
  for (second, season, date) in [
    (65, "The rains", "Year 1 · 11:00"),
    (178, "The mirror", "Year 1 · 18:00"),
    (304, "The dry season", "Year 1 · 18:00"),
    (500, "The mosaic", "Year 1 · 12:00"),
    (665, "The rains", "Year 2 · 11:00"),
  ] {
    visit.wait_until(second, draws: false)
    expect visit.bar() == "{season}, {date}"
  }
}

test "the buttons pause time, hurry it, and run it on to dusk" {
  set_time_limit(3m)
  visit = Visit()
  tab = visit.tab
  tab.set_gpu_drawing(false)
  tab.click("Pause")
  wait(5s)
  expect tab.is_visible("Year 1 · 08:03")

  tab.click("Hurry")
  wait(6.5s)
  expect tab.is_visible("Year 1 · 11:03")

  tab.click("To dusk")
  expect visit.is_on("To dusk")
  wait(4s)
  expect tab.is_visible("Year 1 · 17:00")
  expect not visit.is_on("To dusk")
}

test "each press of a pace's key turns it on or off once, however long it's held" {
  set_time_limit(3m)
  visit = Visit()
  tab = visit.tab
  for (key, button) in [("p", "Pause"), ("h", "Hurry"), ("d", "To dusk")] {
    for is_on in [true, false] {
      tab.key_down(key)
      for _ in 0..4 {
        expect visit.is_on(button) == is_on
        tab.key_repeat(key)
      }

      tab.key_up(key)
      expect visit.is_on(button) == is_on
    }
  }
}
