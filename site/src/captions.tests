import shading { vec2 }
import test_tabs { css, wait }
import ./visit { Visit, dried_at, is_apricot, the_middle }

with test_tabs

const hint_words = "A shower on dry salt now will dry under the sunset."

test "the greeting stays until the first shower" {
  set_time_limit(3m)
  tab = Visit().tab
  expect tab.texts(css(".notice > *"))
    == ["The Salt Keeps the Sky", "Press or drag to call a shower. Scroll or pinch to look closer."]
  tab.press("r")
  expect tab.count(css(".notice")) == 0
}

test "with no shower, the greeting goes after twenty seconds" {
  set_time_limit(3m)
  var visit = Visit(pixels_per_step: 16)
  visit.wait_until(19, draws: false)
  wait(750ms)
  expect visit.shows_greeting()
  wait(250ms)
  expect not visit.shows_greeting() and visit.bar() == "The rains, Year 1 · 08:55"
}

test "a tile under the pointer tells when it dried, though water doesn't" {
  set_time_limit(3m)
  var visit = Visit()
  visit.wait_until(314, draws: false)
  id = visit.twin.flat.pans.find_where(pan => pan.dried_at is some(6079..=6081))
    else panic("some dry at 18:00")
  visit.point_at(visit.twin.crust.sites[id])
  expect visit.tab.texts(css(".notice")) == [dried_at("18:00")]

  visit.tab.pointer_down()
  visit.wait_until(316, draws: false)
  expect visit.tab.count(css(".notice")) == 0
}

test "the hint comes only at the first year's dusks that find most of the salt dry" {
  set_time_limit(12m)
  var visit = Visit()
  for (second, is_shown) in [
    (161, false),   // 17:03, the mirror
    (293, false),   // 17:05, nearly all water
    (401, false),   // 16:44
    (403, true),    // 17:05, about two thirds dry
    (410, false),   // 17:40
    (526, true),    // 17:05, the mosaic
    (1003, false),  // 17:05 in year 2
    (1126, false),
  ] {
    visit.wait_until(second, draws: false)
    notices: List<Text> = if is_shown { [hint_words] } else { [] }
    expect (second, visit.tab.texts(css(".notice"))) == (second, notices)
  }
}

test "following the hint on dry salt leaves a tile of sunset" {
  set_time_limit(12m)
  var visit = Visit()
  visit.wait_until(526, draws: false)
  visit.tab.press("r")
  visit.wait_until(566)
  expect is_apricot(visit.color_of_polygon(the_middle))

  caption = visit.caption_at(the_middle) else panic("the middle is still wet")
  expect dried_at("17:45") <= caption <= dried_at("18:15")
  expect caption.ends_with(", year 1")
}

test "the hint stays while showers cover the flat" {
  set_time_limit(12m)
  var visit = Visit()
  visit.wait_until(525, draws: false)
  for y in 2..48 by 4 { visit.drag(vec2(1, F32(y)), vec2(79, F32(y))) }
  visit.wait_until(529, draws: false)
  places = visit.places(_ => true)
  above_bar = places.filter(at => at.y < 37)
  expect above_bar.size > places.size / 2
  expect above_bar.all(at => visit.caption_at(at) is none)
  expect visit.tab.texts(css(".notice")) == [hint_words]
}

test "a shower on a pool during the hint leaves it to dry with the season" {
  set_time_limit(3m)
  var visit = Visit()
  visit.wait_until(403, draws: false)
  visit.tab.press("r")
  visit.wait_until(502, draws: false)
  expect visit.caption_at(the_middle) == dried_at("08:27")
}
