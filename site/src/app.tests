import test_tabs { css, open_tab }
import ./visit { Visit, difference, is_apricot, is_blue, is_dark, is_white }

with test_tabs

test "at first there is only white salt, with ridges that are whiter still" {
  tab = Visit().tab
  reds = List.filled_by(40, x => tab.color_at(css("canvas"), 300.0 + F64(x), 200.0).r)
  expect reds.all(red => red > 190)
  expect reds.any(red => red > 240) and reds.any(red => red < 230)
}

test "a browser with no GPU is told what it needs" {
  tab = open_tab("/")
  expect tab.is_visible("This page needs WebGPU.")
}

test "the sky appears in the lowest polygons, while the high ground stays white" {
  var visit = Visit()
  visit.wait_until(25)
  expect visit.share(pan => pan.floor < 1500, is_blue) > 0.5
  expect visit.share(pan => pan.floor > 2000, is_white) == 1.0
}
