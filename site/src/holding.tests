// Showers that are held: how long they last, what Pause and a gust do to them, and what ends them.
import shading { Vec2, vec2 }
import test_tabs { css, wait }
import ./camera { move_view }
import ./pace { Pace }
import ./visit { Visit, dried_at, left_spot, spread_over, the_middle, visit_at_dusk }

with test_tabs

// What the viewer can hold down. A drag with Shift moves the view, and the others call a shower.
type Grip = mouse | finger | key | shift_drag

// A pointer is pressed at this place. R has its own aim.
fn hold(visit: Visit, grip: Grip, at: Vec2 = the_middle) {
  match grip {
    :mouse => {
      visit.point_at(at)
      visit.tab.pointer_down()
    }
    :finger => visit.finger_down(at)
    :key => visit.tab.key_down("r")
    :shift_drag => {
      visit.point_at(at)
      visit.grab_view()
    }
  }
}

// A key that's held repeats, and a pointer doesn't.
fn repeat(visit: Visit, grip: Grip) {
  if grip == :key { visit.tab.key_repeat("r") }
}

fn release(visit: Visit, grip: Grip) {
  match grip {
    :mouse | :shift_drag => visit.tab.pointer_up()
    :finger => visit.tab.finger_up()
    :key => visit.tab.key_up("r")
  }
}

// Gives a command with the free hand: by its button while R is held, and otherwise by its key.
fn use_free_hand(visit: Visit, grip: Grip, button: Str, key: Str) {
  if grip == :key { visit.tab.click(button) } else { visit.tab.press(key) }
}

// How long they last.

test "a shower that's held with R lasts until R is released, whatever else is pressed" {
  set_time_limit(12m)
  var visit = visit_at_dusk()
  (keys, clock) = each(("h", "02:36"), ("k", "02:36"), ("p g p", "02:39"), ("shift+g", "02:39"))
  hold(visit, :key)
  visit.run_for(1)
  for key in keys.words() { visit.tab.press(key) }
  visit.run_for(20, pace: if keys == "h" { :hurried } else { :natural })
  if keys == "h" { visit.tab.press("h") }
  expect visit.caption_at(the_middle) is none
  release(visit, :key)
  visit.wait_until(590, draws: false)
  expect visit.caption_at(the_middle) == dried_at(clock)
}

test "R and the mouse hold two showers at once" {
  set_time_limit(12m)
  var visit = visit_at_dusk()
  places = [the_middle, left_spot]
  hold(visit, :key)
  visit.run_for(1)
  hold(visit, :mouse, at: left_spot)
  visit.run_for(20)
  for grip in [Grip.mouse, :key] { release(visit, grip) }
  for at in places { expect visit.caption_at(at) is none }
  visit.wait_until(590, draws: false)
  for at in places {
    expect visit.caption_at(at) is some(words)
      and not (dried_at("07:00") < words <= dried_at("19:30"))
  }
}

// Holds a shower on the middle of the mosaic for ten of the world's seconds, and gives the captions
// of a row of tiles there once they've dried. Any gust comes halfway.
fn tiles_after_holding(grip: Grip, pace: Pace, frame_rate: Int, has_gust: Bool) -> List<Text> {
  var visit = Visit()
  visit.wait_until(495, draws: false)
  visit.point_at(the_middle)
  set_pace(visit, pace, frame_rate)
  hold(visit, grip)
  visit.run_for(5, pace: pace)
  repeat(visit, grip)
  if has_gust {
    visit.tab.press("g")
    expect visit.caption() == dried_at("12:00")
  }

  visit.run_for(5, pace: pace)
  release(visit, grip)
  set_pace(visit, :natural, 4)
  expect visit.tab.is_visible("Year 1 · 13:00")

  visit.wait_until(596, draws: false)
  captions = List.filled_by(13, k => {
    visit.caption_at(vec2(34 + F32(k), 24)) else panic("a tile is still wet")
  })

  visit.tab.close()
  captions
}

// Time is paused while the frames change their rate, so that none of it passes.
fn set_pace(visit: Visit, pace: Pace, frame_rate: Int) {
  tab = visit.tab
  tab.press("p")
  tab.set_frame_rate(frame_rate)
  wait(1s)
  match pace {
    :paused => {}
    :natural => tab.press("p")
    :hurried => tab.press("h")
    :to_dusk => tab.press("d")
  }
}

test "a held shower leaves the same tiles at any pace and frame rate, by the mouse or by R" {
  set_time_limit(48m)
  wanted = tiles_after_holding(:mouse, :natural, 20, has_gust: false)
  for (grip, pace, frame_rate) in [
    (Grip.mouse, Pace.hurried, 4),
    (:mouse, :to_dusk, 20),
    (:key, :natural, 4),
    (:key, :hurried, 20),
  ] {
    expect tiles_after_holding(grip, pace, frame_rate, has_gust: false) == wanted
  }
}

// Gusts.

test "a held shower goes on after a gust, and alike at any pace, by the mouse or by R" {
  set_time_limit(48m)
  wanted = tiles_after_holding(:mouse, :natural, 4, has_gust: true)
  expect wanted[6] > dried_at("13:00")
  for (grip, pace, frame_rate) in [
    (Grip.key, Pace.natural, 4),
    (:key, :hurried, 20),
    (:mouse, :to_dusk, 20),
  ] {
    expect tiles_after_holding(grip, pace, frame_rate, has_gust: true) == wanted
  }
}

test "a gust doesn't start time for a shower that's held, which then wets its tile again" {
  set_time_limit(12m)
  var visit = visit_at_dusk()
  hold(visit, :key)
  visit.run_for(1)
  visit.tab.click("Pause")
  visit.tab.press("g")
  wait(1s)
  expect visit.is_on("Pause") and visit.caption_at(the_middle) == dried_at("17:10")

  // One call's puddle lasts 13 seconds at the most.
  visit.tab.click("Pause")
  visit.run_for(20)
  expect visit.caption_at(the_middle) is none
}

test "a sky that's caught while paused stays caught, if the shower is let go before time runs" {
  set_time_limit(12m)
  var visit = visit_at_dusk()
  grip = each(Grip.key, Grip.mouse)
  visit.point_at(the_middle)
  hold(visit, grip)
  visit.run_for(2)
  for key in ["p", "g"] { visit.tab.press(key) }
  wait(1s)
  release(visit, grip)
  visit.tab.press("p")
  visit.run_for(3)
  expect not visit.is_on("Pause") and visit.caption_at(the_middle) == dried_at("17:15")
}

// Pause.

test "Pause holds while the mouse is held, moved and let go, until a new click" {
  set_time_limit(6m)
  var visit = visit_at_dusk()
  hold(visit, :mouse)
  visit.run_for(2)
  visit.tab.press("p")
  wait(3s)
  expect visit.is_on("Pause") and visit.bar() == "The mosaic, Year 1 · 17:15"
  for x in [641.0, 640.0] { visit.tab.point_at(css("canvas"), x, 384.0) }
  release(visit, :mouse)
  wait(1s)
  expect visit.is_on("Pause") and visit.bar() == "The mosaic, Year 1 · 17:15"
  visit.tab.press("g")
  expect visit.caption_at(the_middle) == dried_at("17:15")

  visit.tap(the_middle)
  visit.run_for(1)
  expect not visit.is_on("Pause") and visit.bar() == "The mosaic, Year 1 · 17:20"
}

test "a held shower waits through a pause, and goes on when time does" {
  set_time_limit(12m)
  var visit = visit_at_dusk()
  grip = each(Grip.key, Grip.mouse)
  visit.point_at(the_middle)
  hold(visit, grip)
  visit.run_for(2)
  use_free_hand(visit, grip, "Pause", "p")
  for _ in 0..12 {
    repeat(visit, grip)
    wait(250ms)
  }

  expect visit.bar() == "The mosaic, Year 1 · 17:15"
  use_free_hand(visit, grip, "Pause", "p")
  visit.run_for(19)
  release(visit, grip)
  visit.wait_until(590, draws: false)
  expect visit.caption_at(the_middle) == dried_at("02:36")
}

test "R's shower can be aimed while paused, and then falls only where the ring has stopped" {
  set_time_limit(12m)
  var visit = visit_at_dusk()
  hold(visit, :key)
  visit.run_for(2)
  visit.tab.press("p")
  for _ in 0..12 { visit.tab.press("shift+right") }
  wait(1s)
  expect visit.caption() == dried_at("19:00")
  visit.tab.press("p")
  visit.run_for(2)
  release(visit, :key)
  visit.wait_until(590, draws: false)
  expect visit.caption() == dried_at("18:18")
  for (x, clock) in [(64, "18:18"), (40, "18:20"), (52, "11:01")] {
    expect visit.caption_at(vec2(F32(x), 24)) == dried_at(clock)
  }
}

test "a finger that was still waiting to rain starts time only if it came after Pause" {
  set_time_limit(3m)
  visit = Visit()
  time_held = each(0s, 1s)
  for is_new in [false, true] {
    hold(visit, :finger)
    if not is_new { visit.tab.press("p") }
    wait(time_held)
    release(visit, :finger)
    expect visit.is_on("Pause") != is_new and visit.shows_greeting() != is_new
  }
}

test "a pause that's chosen afresh outlasts a waiting finger and Ctrl+R, but not a plain R" {
  set_time_limit(3m)
  var visit = Visit(pixels_per_step: 16)
  tab = visit.tab
  visit.wait_until(13, draws: false)
  tab.press("p")
  hold(visit, :finger)
  for keys in ["p p", "ctrl+r ctrl+k ctrl+h"] {
    for key in keys.words() { tab.press(key) }
    wait(1s)
    expect visit.is_on("Pause") and visit.bar() == "The rains, Year 1 · 08:36"
    expect visit.shows_greeting() and visit.messages().is_empty()
  }

  tab.press("r")
  expect not visit.is_on("Pause") and not visit.shows_greeting()
  visit.run_for(1)
  expect visit.bar() == "The rains, Year 1 · 08:39"
}

// What ends them, apart from their own release.

test "releasing Command lets go of R, whose own release a Mac may hide" {
  set_time_limit(6m)
  var visit = visit_at_dusk()
  hold(visit, :key)
  visit.run_for(1)
  visit.tab.key_down("meta")
  visit.tab.key_up("meta")
  visit.run_for(20)
  expect visit.caption_at(the_middle) == dried_at("18:10")
}

test "whatever was held as the tab was left, the page comes back with nothing held" {
  set_time_limit(12m)
  (grip, seconds) = each((Grip.mouse, 0), (:mouse, 2), (:finger, 0), (:key, 0), (:shift_drag, 0))
  var visit = Visit()
  move_view(edit visit, :pinch)
  visit.wait_until(495, draws: false)
  middle_of_window = vec2(30, 18)
  visit.point_at(middle_of_window)
  hold(visit, grip, at: middle_of_window)
  if seconds > 0 {
    visit.run_for(seconds)
    expect visit.caption() is none
  }

  // It's let go elsewhere, so the page never hears of that.
  visit.tab.hide()
  visit.tab.show()
  visit.wait_until(530, draws: false)
  expect visit.caption() is not none

  // The mouse no longer drags the view, and a new finger isn't taken for the second of a pinch.
  far_off = visit.polygons(_ => true).filter(id => visit.twin.crust.sites[id].y < 10)
  for id in spread_over(far_off, 5) { visit.expect_caption(id) }
  visit.point_at(middle_of_window)
  visit.finger_down(middle_of_window, finger: 2)
  visit.tab.finger_up(finger: 2)
  visit.wait_until(532, draws: false)
  expect visit.caption_at(middle_of_window + vec2(visit.pixel_width(), 0)) is none
}

test "opening the album lets go of a held shower" {
  set_time_limit(6m)
  var visit = Visit()
  visit.keep_at([495])
  for grip in [Grip.mouse, :finger, :key] {
    visit.point_at(the_middle)
    hold(visit, grip)
    visit.run_for(1)
    expect visit.caption_at(the_middle) is none
    for button in ["Album", "Back"] { use_free_hand(visit, grip, button, "a") }
    visit.wait_until(visit.twin.flat.now / 20 + 20, draws: false)
    repeat(visit, grip)
    visit.wait_until(visit.twin.flat.now / 20 + 11, draws: false)
    expect visit.caption_at(the_middle) is not none
    release(visit, grip)
  }
}
