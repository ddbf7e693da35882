import shading
import test_tabs { css, wait }
import ./visit { Visit, is_apricot, is_blue, is_white }

with test_tabs

test "a shower at dusk turns blue tiles apricot for good, and leaves the others" {
  set_time_limit(12m)
  var visit = Visit()
  (touched, left) = (shading.vec2(39, 27), shading.vec2(20, 1))
  visit.wait_until(525)
  before = visit.color_of_polygon(left)
  expect is_blue(visit.color_of_polygon(touched))

  visit.point_at(touched)
  visit.tab.pointer_down()
  visit.tab.pointer_up()
  visit.wait_until(566)
  expect is_apricot(visit.color_of_polygon(touched))
  expect visit.color_of_polygon(left) == before
}

test "a quick drag rains along the whole stroke, and starts time if it was stopped" {
  set_time_limit(3m)
  var visit = Visit()
  visit.tab.click("Pause")
  visit.point_at(shading.vec2(20, 6))
  visit.tab.pointer_down()
  visit.point_at(shading.vec2(60, 6))
  visit.tab.pointer_up()
  visit.wait_until(4)
  along = List.filled_by(20, k => shading.vec2(21 + F32(k) * 2, 6))
  expect along.count(at => is_blue(visit.color_of_polygon(at))) > 14
  expect is_white(visit.color_of_polygon(shading.vec2(70, 6)))
}

test "a pinch calls no rain, but a tap does, and so does R" {
  set_time_limit(3m)
  var visit = Visit()
  visit.tab.finger_down(css("canvas"), 200.0, 48.0)
  visit.tab.finger_down(css("canvas"), 240.0, 48.0, finger: 2)
  visit.tab.finger_up()
  visit.tab.finger_up(finger: 2)
  visit.tab.finger_down(css("canvas"), 120.0, 240.0)
  visit.tab.finger_up()
  visit.tab.press("r")
  visit.wait_until(4)
  places = [shading.vec2(25, 6), shading.vec2(30, 6), shading.vec2(15, 30), shading.vec2(40, 24)]
  expect places.map(at => is_white(visit.color_of_polygon(at))) == [true, true, false, false]
}

test "a finger rains only once it has waited for a second one, and not if it's canceled" {
  set_time_limit(6m)
  (tab, greeting) = (Visit().tab, "The Salt Keeps the Sky")  // The first shower ends this.
  tab.set_frame_rate(50)
  wait(500ms)
  tab.finger_down(css("canvas"), 200.0, 150.0)
  wait(150ms)
  tab.finger_down(css("canvas"), 240.0, 150.0, finger: 2)
  wait(500ms)
  tab.finger_up(finger: 2)
  wait(500ms)
  tab.finger_up()
  expect tab.is_visible(greeting)

  tab.finger_down(css("canvas"), 200.0, 150.0)
  tab.cancel_touch()
  wait(500ms)
  expect tab.is_visible(greeting)

  tab.finger_down(css("canvas"), 200.0, 150.0)
  wait(300ms)
  expect not tab.is_visible(greeting)
}

test "P pauses time even if it's held until it repeats" {
  set_time_limit(3m)
  tab = Visit().tab
  tab.key_down("p")
  tab.key_repeat("p")
  tab.key_up("p")
  wait(2s)
  expect tab.is_visible("Year 1 · 08:03")
}

test "each press of a pace's key turns it on or off once, however long it's held" {
  set_time_limit(3m)
  tab = Visit().tab
  for (key, button) in [("p", "Pause"), ("h", "Hurry"), ("d", "To dusk")] {
    for is_on in [true, false] {
      tab.key_down(key)
      for _ in 0..4 {
        expect tab.attribute(button, "aria-pressed") == "{is_on}"
        tab.key_repeat(key)
      }

      tab.key_up(key)
      expect tab.attribute(button, "aria-pressed") == "{is_on}"
    }
  }
}
