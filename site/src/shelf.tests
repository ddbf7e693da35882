import test_tabs { css, wait }
import ./visit { Visit }

with test_tabs

test "Keep says what it did, once for each press, and a year's end says nothing" {
  set_time_limit(6m)
  var visit = Visit()
  tab = visit.tab
  visit.wait_until(403, draws: false)
  tab.key_down("k")
  tab.key_repeat("k")
  tab.key_up("k")
  expect visit.messages() == ["Kept."]

  visit.wait_until(601, draws: false)
  expect visit.messages().is_empty()
  tab.click("Keep")
  expect visit.messages() == ["Already in the album."]
  expect visit.titles() == ["Year 1 · 17:05", "Year 1"]
}
