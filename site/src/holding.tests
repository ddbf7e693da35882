// Showers that are held while other things are pressed, Pause among them, in a window of 1280
// by 768.
import shading { Vec2 }
import test_tabs { css, wait }
import ./visit { Visit, dried_at, left_spot, the_middle, visit_at_dusk }

with test_tabs

// What these places read at 590, after a shower that was held until 547.
fn captions_at_590(edit visit: Visit, places: [Vec2]) -> List<Text?> {
  visit.twin.advance(21.0)
  visit.wait_until(590, draws: false)
  places.map(at => visit.caption_at(at))
}

test "a shower that's held with R lasts until R is released, whatever else is pressed" {
  set_time_limit(12m)
  var visit = visit_at_dusk()
  tab = visit.tab
  (keys, clock) = each(("h", "02:36"), ("k", "02:36"), ("p g p", "02:39"), ("shift+g", "02:39"))
  tab.key_down("r")
  wait(1s)
  for key in keys.words() { tab.press(key) }
  wait(if keys == "h" { 2s } else { 20s })
  if keys == "h" { tab.press("h") }
  expect visit.caption_at(the_middle) is none
  tab.key_up("r")
  expect captions_at_590(edit visit, [the_middle]) == [dried_at(clock)]
}

test "R and the mouse hold two showers at once" {
  set_time_limit(12m)
  var visit = visit_at_dusk()
  (tab, places) = (visit.tab, [the_middle, left_spot])
  tab.key_down("r")
  wait(1s)
  visit.point_at(left_spot)
  tab.pointer_down()
  wait(20s)
  tab.pointer_up()
  tab.key_up("r")
  for at in places { expect visit.caption_at(at) is none }
  for caption in captions_at_590(edit visit, places) {
    expect caption is some(words) and not (dried_at("07:00") < words <= dried_at("19:30"))
  }
}

test "releasing Command lets go of R, whose own release a Mac may hide" {
  set_time_limit(6m)
  visit = visit_at_dusk()
  visit.tab.key_down("r")
  wait(1s)
  visit.tab.key_down("meta")
  visit.tab.key_up("meta")
  wait(20s)
  expect visit.caption_at(the_middle) == dried_at("18:10")
}

fn is_paused(visit: Visit) -> Bool { visit.tab.attribute("Pause", "aria-pressed") == "true" }

test "Pause holds while the mouse is held, moved and let go, until a new click" {
  set_time_limit(6m)
  var visit = visit_at_dusk()
  (tab, canvas) = (visit.tab, css("canvas"))
  visit.point_at(the_middle)
  tab.pointer_down()
  wait(2s)
  tab.press("p")
  wait(3s)
  expect is_paused(visit) and visit.bar() == "The mosaic, Year 1 · 17:15"
  for x in [641.0, 640.0] { tab.point_at(canvas, x, 384.0) }
  tab.pointer_up()
  wait(1s)
  expect is_paused(visit) and visit.bar() == "The mosaic, Year 1 · 17:15"
  tab.press("g")
  expect visit.caption_at(the_middle) == dried_at("17:15")

  visit.tap(the_middle)
  wait(1s)
  expect not is_paused(visit) and visit.bar() == "The mosaic, Year 1 · 17:20"
}

test "a held shower waits through a pause, and goes on when time does" {
  set_time_limit(12m)
  var visit = visit_at_dusk()
  (tab, is_by_key) = (visit.tab, each(true, false))
  visit.point_at(the_middle)
  if is_by_key { tab.key_down("r") } else { tab.pointer_down() }
  wait(2s)
  if is_by_key { tab.click("Pause") } else { tab.press("p") }
  for _ in 0..12 {
    if is_by_key { tab.key_repeat("r") }
    wait(250ms)
  }

  expect visit.bar() == "The mosaic, Year 1 · 17:15"
  if is_by_key { tab.click("Pause") } else { tab.press("p") }
  wait(19s)
  if is_by_key { tab.key_up("r") } else { tab.pointer_up() }
  expect captions_at_590(edit visit, [the_middle]) == [dried_at("02:36")]
}

test "a sky that's caught while paused stays caught, if the shower is let go before time runs" {
  set_time_limit(12m)
  visit = visit_at_dusk()
  (tab, is_by_key) = (visit.tab, each(true, false))
  visit.point_at(the_middle)
  if is_by_key { tab.key_down("r") } else { tab.pointer_down() }
  wait(2s)
  for key in ["p", "g"] { tab.press(key) }
  wait(1s)
  if is_by_key { tab.key_up("r") } else { tab.pointer_up() }
  tab.press("p")
  wait(3s)
  expect not is_paused(visit) and visit.caption_at(the_middle) == dried_at("17:15")
}

test "a finger that was still waiting to rain starts time only if it came after Pause" {
  set_time_limit(3m)
  visit = Visit()
  (tab, greeting) = (visit.tab, "The Salt Keeps the Sky")  // The first shower ends this.
  time_held = each(0s, 1s)
  for is_new in [false, true] {
    tab.finger_down(css("canvas"), 200.0, 150.0)
    if not is_new { tab.press("p") }
    wait(time_held)
    tab.finger_up()
    expect is_paused(visit) != is_new and tab.is_visible(greeting) != is_new
  }
}
