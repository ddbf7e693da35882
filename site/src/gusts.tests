// Gusts on the page, in a window of 1280 by 768.
import shading { Vec2, vec2 }
import test_tabs { css, wait }
import ./reflections { expect_reflections }
import ./visit { Visit, dried_at, left_spot, the_middle, visit_at_dusk }

with test_tabs

// The points (672, 384) and (960, 200) of the window.
const near_middle: Vec2 = vec2(42, 24)
const right_spot: Vec2 = vec2(60, 12.5)

test "G dries a puddle at once and for good, where it would have dried later" {
  set_time_limit(12m)
  var visit = visit_at_dusk()
  places = [the_middle, near_middle]
  visit.tab.press("r")
  visit.wait_until(530, draws: false)
  if each(true, false) {
    visit.tab.press("g")
    for at in places { expect visit.caption_at(at) == dried_at("17:25") }
    visit.wait_until(590, draws: false)
    for at in places { expect visit.caption_at(at) == dried_at("17:25") }
  } else {
    visit.wait_until(590, draws: false)
    expect places.map(at => visit.caption_at(at)) == [dried_at("18:00"), dried_at("17:54")]
  }
}

test "G blows away the drops that have still to fall" {
  set_time_limit(12m)
  var visit = visit_at_dusk()
  visit.tab.press("r")
  visit.wait_until(527, draws: false)
  visit.tab.press("g")
  expect visit.caption_at(the_middle) == dried_at("17:10")
  visit.wait_until(590, draws: false)
  expect visit.caption_at(the_middle) == dried_at("17:10")
}

test "while time is paused, G shows tiles of the water's sky, and Keep keeps them" {
  set_time_limit(12m)
  var visit = visit_at_dusk()
  tab = visit.tab
  tab.press("r")
  visit.twin.call_shower(visit.patch_at(the_middle))
  visit.wait_until(532, draws: false)
  tab.press("p")
  tab.press("g")
  visit.twin.send_gust(visit.patch_at(the_middle))
  visit.draw()
  expect visit.is_on("Pause")
  expect visit.bar() == "The mosaic, Year 1 · 17:35"
  expect_reflections(visit, visit.polygons(pan => pan.moment_kept() == 532 * 20))
  expect visit.caption_at(the_middle) == dried_at("17:35")

  tab.press("k")
  expect visit.messages() == ["Kept."]
  tab.press("a")
  expect visit.bar() == "Year 1 · 17:35, 1 of 1"
  expect visit.caption_at(the_middle) == dried_at("17:35")
  tab.reload()
  wait(1s)
  tab.press("a")
  expect visit.bar() == "Year 1 · 17:35, 1 of 1"
  expect visit.caption_at(the_middle) == dried_at("17:35")
}

test "G blows at the mouse, and leaves another puddle wet" {
  set_time_limit(12m)
  var visit = visit_at_dusk()
  for at in [left_spot, right_spot] { visit.tap(at) }
  visit.wait_until(532, draws: false)
  visit.point_at(left_spot)
  visit.tab.press("g")
  expect visit.caption_at(left_spot) == dried_at("17:35")
  expect visit.caption_at(right_spot) is none
  visit.wait_until(590, draws: false)
  expect visit.caption_at(right_spot) == dried_at("17:59")
}

test "G blows at the ring, though the mouse is over the picture" {
  set_time_limit(12m)
  var visit = visit_at_dusk()
  tab = visit.tab
  visit.point_at(left_spot)
  for _ in 0..4 { tab.press("shift+right") }
  tab.press("r")
  visit.wait_until(530, draws: false)

  // Shift may still be down from aiming.
  if each(some("g"), some("shift+g"), none) is some(key) {
    tab.press(key)
    expect visit.caption() == dried_at("17:25")
    expect visit.caption_at(vec2(48, 24)) == dried_at("17:25")
  } else {
    visit.wait_until(590, draws: false)
    expect visit.caption() == dried_at("18:04")
  }
}

type Mouse = on_the_bar | dragged_out | resting_through_a_tap | resting_through_a_reload

test "G blows at the mouse just while that's over the picture, however it came or went" {
  set_time_limit(12m)
  var visit = Visit()
  (tab, canvas, mouse) = (visit.tab, css("canvas"), each(Mouse.all))
  tab.press("r")
  visit.tap(left_spot)
  visit.wait_until(3, draws: false)
  tab.press("p")
  match mouse {
    :on_the_bar => tab.hover("Keep")
    :dragged_out => {
      visit.grab_view()

      // A test's pointer can't leave the window, so the window leaves it.
      tab.resize(150, 90)
    }
    :resting_through_a_tap => {
      tab.finger_down(canvas, 500.0, 50.0)
      tab.finger_up()
    }
    :resting_through_a_reload => {
      tab.reload()
      wait(1s)
      tab.press("r")
      tab.pointer_down()
      tab.pointer_up()
      wait(2s)
    }
  }

  tab.press("g")
  tab.resize(640, 384)
  is_over = mouse is :resting_through_a_tap | :resting_through_a_reload
  expect (visit.caption_at(left_spot) is not none) == is_over
  expect (visit.caption_at(the_middle) is none) == is_over
}

test "looking closer makes a gust finer" {
  set_time_limit(12m)
  var visit = visit_at_dusk()
  visit.tab.press("r")
  visit.wait_until(532, draws: false)
  for _ in 0..10 { visit.tab.press("+") }
  visit.tab.press("g")
  visit.tab.press("0")
  expect visit.caption_at(the_middle) == dried_at("17:35")
  expect visit.caption_at(near_middle) is none
  visit.wait_until(590, draws: false)
  expect visit.caption_at(near_middle) == dried_at("17:54")
}

test "in the album, G changes neither the leaf nor the flat" {
  set_time_limit(12m)
  var visit = visit_at_dusk()
  tab = visit.tab
  tab.press("r")
  visit.wait_until(530, draws: false)
  tab.press("k")
  tab.press("a")
  expect visit.caption_at(the_middle) == "Under water at 17:25, year 1"
  tab.press("g")
  expect visit.caption_at(the_middle) == "Under water at 17:25, year 1"
  tab.click("Back")
  visit.wait_until(590, draws: false)
  expect visit.caption_at(the_middle) == dried_at("18:00")
}

test "one press of G is one gust, however long it's held" {
  set_time_limit(12m)
  var visit = visit_at_dusk()
  visit.tap(the_middle)
  visit.wait_until(527, draws: false)
  visit.tab.key_down("g")
  expect visit.caption_at(the_middle) == dried_at("17:10")
  for second in 528..=535 {
    visit.wait_until(second, draws: false)
    visit.tab.key_repeat("g")
    if second == 529 { visit.tap(the_middle) }
    if second >= 531 { expect visit.caption_at(the_middle) is none }
  }

  visit.tab.key_up("g")
  visit.tab.press("g")
  expect visit.caption_at(the_middle) == dried_at("17:50")
}

test "G leaves the greeting and the pace as they were, and the picture's description tells of it" {
  set_time_limit(3m)
  visit = Visit()
  tab = visit.tab
  for button in ["Pause", "Hurry", "To dusk"] {
    tab.click(button)
    tab.press("g")
    expect visit.is_on(button)
  }

  expect visit.shows_greeting()
  expect tab.attribute(css("canvas"), "aria-label") is some(words)
    and words.contains("Press G to send a gust")
}
