// The page as a whole.
import test_tabs { open_tab, wait }
import ./visit { Visit, is_blue }

with test_tabs

test "a browser with no GPU is told what it needs" {
  tab = open_tab("/")
  expect tab.is_visible("This page needs WebGPU.")
}

test "the world outlasts the loss of its GPU" {
  set_time_limit(3m)
  var visit = Visit()
  visit.wait_until(25)
  visit.tab.lose_gpu(missing_for: 1s)
  wait(3s)
  expect visit.share(pan => pan.floor < 1500, is_blue) > 0.5
}
