import test_tabs { css }
import ./visit { Visit }

with test_tabs

test "the greeting stays until the first shower" {
  set_time_limit(3m)
  tab = Visit().tab
  expect tab.texts(css(".notice > *"))
    == ["The Salt Keeps the Sky", "Press or drag to call a shower. Scroll or pinch to look closer."]
  tab.press("r")
  expect tab.count(css(".notice")) == 0
}

test "dusk brings a hint, and a tile under the pointer tells when it dried, though water doesn't" {
  set_time_limit(3m)
  var visit = Visit()
  visit.wait_until(293, draws: false)
  expect visit.tab.texts(css(".notice")) == ["A shower called now will dry under the sunset."]

  visit.wait_until(314, draws: false)
  id = visit.twin.flat.pans.find_where(pan => pan.dried_at is some(6079..=6081))
    else panic("some dry at 18:00")
  visit.point_at(visit.twin.crust.sites[id])
  expect visit.tab.texts(css(".notice")) == ["Dried at 18:00, year 1"]

  visit.tab.pointer_down()
  visit.wait_until(316, draws: false)
  expect visit.tab.count(css(".notice")) == 0
}
