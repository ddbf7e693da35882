// Showers that are held while other things are pressed, in a window of 1280 by 768.
import shading { Vec2 }
import test_tabs { wait }
import ./visit { Visit, dried_at, left_spot, the_middle, visit_at_dusk }

with test_tabs

// What these places read at 590, after a shower that was held until 547.
fn captions_at_590(edit visit: Visit, places: [Vec2]) -> List<Text?> {
  visit.twin.advance(21.0)
  visit.wait_until(590, draws: false)
  places.map(at => visit.caption_at(at))
}

test "a shower that's held with R lasts until R is released, whatever else is pressed" {
  set_time_limit(12m)
  var visit = visit_at_dusk()
  tab = visit.tab
  (keys, clock) = each(("h", "02:36"), ("k", "02:36"), ("p g p", "02:39"), ("shift+g", "02:39"))
  tab.key_down("r")
  wait(1s)
  for key in keys.words() { tab.press(key) }
  wait(if keys == "h" { 2s } else { 20s })
  if keys == "h" { tab.press("h") }
  expect visit.caption_at(the_middle) is none
  tab.key_up("r")
  expect captions_at_590(edit visit, [the_middle]) == [dried_at(clock)]
}

test "R and the mouse hold two showers at once" {
  set_time_limit(12m)
  var visit = visit_at_dusk()
  (tab, places) = (visit.tab, [the_middle, left_spot])
  tab.key_down("r")
  wait(1s)
  visit.point_at(left_spot)
  tab.pointer_down()
  wait(20s)
  tab.pointer_up()
  tab.key_up("r")
  for at in places { expect visit.caption_at(at) is none }
  for caption in captions_at_590(edit visit, places) {
    expect caption is some(words) and not (dried_at("07:00") < words <= dried_at("19:30"))
  }
}

test "releasing Command lets go of R, whose own release a Mac may hide" {
  set_time_limit(6m)
  visit = visit_at_dusk()
  visit.tab.key_down("r")
  wait(1s)
  visit.tab.key_down("meta")
  visit.tab.key_up("meta")
  wait(20s)
  expect visit.caption_at(the_middle) == dried_at("18:10")
}
