import shading
import test_tabs { BrowserTab, css, wait }
import ./pace { Pace }
import ./visit { Visit, is_apricot, is_blue, is_white }

with test_tabs

test "a shower at dusk turns blue tiles apricot for good, and leaves the others" {
  set_time_limit(12m)
  var visit = Visit()
  (touched, left) = (shading.vec2(39, 27), shading.vec2(20, 1))
  visit.wait_until(525)
  before = visit.color_of_polygon(left)
  expect is_blue(visit.color_of_polygon(touched))

  visit.point_at(touched)
  visit.tab.pointer_down()
  visit.tab.pointer_up()
  visit.wait_until(566)
  expect is_apricot(visit.color_of_polygon(touched))
  expect visit.color_of_polygon(left) == before
}

test "a quick drag rains along the whole stroke, and starts time if it was stopped" {
  set_time_limit(3m)
  var visit = Visit()
  visit.tab.click("Pause")
  visit.point_at(shading.vec2(20, 6))
  visit.tab.pointer_down()
  visit.point_at(shading.vec2(60, 6))
  visit.tab.pointer_up()
  visit.wait_until(4)
  along = List.filled_by(20, k => shading.vec2(21 + F32(k) * 2, 6))
  expect along.count(at => is_blue(visit.color_of_polygon(at))) > 14
  expect is_white(visit.color_of_polygon(shading.vec2(70, 6)))
}

test "a pinch calls no rain, but a tap does, and so does R" {
  set_time_limit(3m)
  var visit = Visit()
  visit.tab.finger_down(css("canvas"), 200.0, 48.0)
  visit.tab.finger_down(css("canvas"), 240.0, 48.0, finger: 2)
  visit.tab.finger_up()
  visit.tab.finger_up(finger: 2)
  visit.tab.finger_down(css("canvas"), 120.0, 240.0)
  visit.tab.finger_up()
  visit.tab.press("r")
  visit.wait_until(4)
  places = [shading.vec2(25, 6), shading.vec2(30, 6), shading.vec2(15, 30), shading.vec2(40, 24)]
  expect places.map(at => is_white(visit.color_of_polygon(at))) == [true, true, false, false]
}

test "a held shower keeps its tile wet until it's let go" {
  set_time_limit(6m)
  var visit = Visit()
  visit.wait_until(495, draws: false)
  highest = visit.places(pan => pan.floor > 9000)[0]
  visit.point_at(highest)
  visit.tab.pointer_down()

  // One tap's puddle lasts 13 seconds at the most.
  visit.wait_until(520, draws: false)
  expect visit.tab.count(css(".kept")) == 0
  visit.tab.pointer_up()
  visit.wait_until(590, draws: false)
  expect visit.tab.count(css(".kept")) == 1
}

test "a finger rains only once it has waited for a second one, and not if it's canceled" {
  set_time_limit(6m)
  (tab, greeting) = (Visit().tab, "The Salt Keeps the Sky")  // The first shower ends this.
  tab.set_frame_rate(50)
  wait(500ms)
  tab.finger_down(css("canvas"), 200.0, 150.0)
  wait(150ms)
  tab.finger_down(css("canvas"), 240.0, 150.0, finger: 2)
  wait(500ms)
  tab.finger_up(finger: 2)
  wait(500ms)
  tab.finger_up()
  expect tab.is_visible(greeting)

  tab.finger_down(css("canvas"), 200.0, 150.0)
  tab.cancel_touch()
  wait(500ms)
  expect tab.is_visible(greeting)

  tab.finger_down(css("canvas"), 200.0, 150.0)
  wait(300ms)
  expect not tab.is_visible(greeting)
}

test "P pauses time even if it's held until it repeats" {
  set_time_limit(3m)
  tab = Visit().tab
  tab.key_down("p")
  tab.key_repeat("p")
  tab.key_up("p")
  wait(2s)
  expect tab.is_visible("Year 1 · 08:03")
}

test "each press of a pace's key turns it on or off once, however long it's held" {
  set_time_limit(3m)
  tab = Visit().tab
  for (key, button) in [("p", "Pause"), ("h", "Hurry"), ("d", "To dusk")] {
    for is_on in [true, false] {
      tab.key_down(key)
      for _ in 0..4 {
        expect tab.attribute(button, "aria-pressed") == "{is_on}"
        tab.key_repeat(key)
      }

      tab.key_up(key)
      expect tab.attribute(button, "aria-pressed") == "{is_on}"
    }
  }
}

test "a shower that's held as the tab is left has stopped when the viewer comes back" {
  set_time_limit(6m)
  var visit = Visit()
  visit.wait_until(495, draws: false)
  visit.point_at(visit.places(pan => pan.floor > 9000)[0])
  visit.tab.pointer_down()
  visit.wait_until(497, draws: false)
  expect visit.tab.count(css(".kept")) == 0

  // The button is let go elsewhere, so the page never hears of it.
  visit.tab.hide()
  visit.tab.show()
  visit.wait_until(540, draws: false)
  expect visit.tab.count(css(".kept")) == 1
}

type Grip = mouse | key

// Holds a shower on the middle of the mosaic for ten of the world's seconds, and gives the captions
// of a row of tiles there once they've dried. Any gust comes halfway.
fn tiles_after_holding(
  grip: Grip,
  pace: Pace,
  frame_rate: Int,
  has_gust: Bool = false,
) -> List<Text> {
  var visit = Visit()
  visit.wait_until(495, draws: false)
  visit.point_at(shading.vec2(40, 24))
  tab = visit.tab
  set_pace(tab, pace, frame_rate)
  half = 5s / pace.speed.to_int_clamped(1, 100)
  if grip == :key { tab.key_down("r") } else { tab.pointer_down() }
  wait(half)
  if grip == :key { tab.key_repeat("r") }
  if has_gust {
    tab.press("g")
    expect tab.texts(css(".kept")) == ["Dried at 12:00, year 1"]
  }

  wait(half)
  if grip == :key { tab.key_up("r") } else { tab.pointer_up() }
  set_pace(tab, :natural, 4)
  expect tab.is_visible("Year 1 · 13:00")

  visit.twin.advance(10.0)
  visit.wait_until(596, draws: false)
  captions = List.filled_by(13, k => {
    visit.point_at(shading.vec2(34 + F32(k), 24))
    tab.texts(css(".kept")).first() else panic("a tile is still wet")
  })

  tab.close()
  captions
}

// Time is paused while the frames change their rate, so that none of it passes.
fn set_pace(tab: BrowserTab, pace: Pace, frame_rate: Int) {
  tab.press("p")
  tab.set_frame_rate(frame_rate)
  wait(1s)
  match pace {
    :paused => {}
    :natural => tab.press("p")
    :hurried => tab.press("h")
    :to_dusk => tab.press("d")
  }
}

test "a held shower leaves the same tiles at any pace and frame rate, by the mouse or by R" {
  set_time_limit(48m)
  wanted = tiles_after_holding(:mouse, :natural, 20)
  for (grip, pace, frame_rate) in [
    (Grip.mouse, Pace.hurried, 4),
    (:mouse, :to_dusk, 20),
    (:key, :natural, 4),
    (:key, :hurried, 20),
  ] {
    expect tiles_after_holding(grip, pace, frame_rate) == wanted
  }
}

test "a held shower goes on after a gust, and alike at any pace, by the mouse or by R" {
  set_time_limit(48m)
  wanted = tiles_after_holding(:mouse, :natural, 4, has_gust: true)
  expect wanted[6] > "Dried at 13:00, year 1"
  for (grip, pace, frame_rate) in [
    (Grip.key, Pace.natural, 4),
    (:key, :hurried, 20),
    (:mouse, :to_dusk, 20),
  ] {
    expect tiles_after_holding(grip, pace, frame_rate, has_gust: true) == wanted
  }
}
