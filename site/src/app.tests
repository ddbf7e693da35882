// The page as a whole.
import test_tabs { open_tab, wait }
import ./visit { Visit, dried_at, is_blue, the_middle }

with test_tabs

test "a browser with no GPU is told what it needs" {
  tab = open_tab("/")
  expect tab.is_visible("This page needs WebGPU.")
}

test "the world outlasts the loss of its GPU" {
  set_time_limit(3m)
  var visit = Visit()
  visit.wait_until(25)
  visit.tab.lose_gpu(missing_for: 1s)
  wait(3s)
  expect visit.share(pan => pan.floor < 1500, is_blue) > 0.5
}

test "the first visit in README.md works as shown, for a quick viewer and for a slow one" {
  set_time_limit(12m)
  (delay, seconds_of_rain, clock) = each((0s, 4, "17:20"), (3s, 7, "17:50"))
  var visit = Visit(pixels_per_step: 16)
  tab = visit.tab
  for season in ["The mirror", "The dry season", "The dry season", "The mosaic"] {
    tab.press("d")
    while visit.is_on("To dusk") { wait(250ms) }
    expect visit.bar() == "{season}, Year 1 · 17:00"
    wait(delay)
  }

  tab.press("p")
  visit.tap(the_middle)
  wait(1s * seconds_of_rain)
  tab.press("p")
  expect visit.bar() == "The mosaic, Year 1 · {clock}" and visit.caption() is none
  tab.press("g")
  expect visit.caption() == dried_at(clock)

  tab.press("k")
  expect visit.messages() == ["Kept."]
  for bar in ["Year 1 · {clock}, 1 of 1", "The mosaic, Year 1 · {clock}"] {
    tab.press("a")
    expect visit.bar() == bar and visit.caption() == dried_at(clock)
  }
}
