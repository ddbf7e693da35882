import test_tabs { TestColor, becomes_true, wait }
import ./visit { Visit, dried_at, the_middle, the_top, visit_at_dusk }

with test_tabs

test "Keep says what it did, once for each press, and a year's end says nothing" {
  set_time_limit(6m)
  var visit = Visit()
  tab = visit.tab
  visit.wait_until(403, draws: false)
  tab.key_down("k")
  tab.key_repeat("k")
  tab.key_up("k")
  expect visit.messages() == ["Kept."]

  visit.wait_until(601, draws: false)
  expect visit.messages().is_empty()
  tab.click("Keep")
  expect visit.messages() == ["Already in the album."]
  expect visit.titles() == ["Year 1 · 17:05", "Year 1"]
}

test "a paused gust makes a new leaf of the same instant, but only if it dries something" {
  set_time_limit(12m)
  var visit = visit_at_dusk()
  tab = visit.tab
  tab.press("r")
  visit.wait_until(532, draws: false)
  tab.press("p")
  for words in ["Kept.", "Kept.", "Already in the album."] {
    tab.press("k")
    expect visit.messages().first() == words
    tab.press("g")
  }

  tab.press("a")
  expect visit.bar() == "Year 1 · 17:35, 2 of 2"
  expect visit.caption_at(the_middle) == dried_at("17:35")
  tab.press("[")
  expect visit.bar() == "Year 1 · 17:35, 1 of 2"
  expect visit.caption() == "Under water at 17:35, year 1"
}

test "a run to dusk across a year's end silently adds that year's leaf, which can be saved" {
  set_time_limit(12m)
  visit = visit_at_dusk()
  tab = visit.tab
  tab.press("d")
  while visit.is_on("To dusk") {
    wait(250ms)
    expect visit.messages().is_empty()
  }

  expect visit.bar() == "The mirror, Year 2 · 17:00"
  tab.press("a")
  expect visit.bar() == "Year 1, 1 of 1"
  tab.click("Save picture")
  expect becomes_true(5s, () => tab.downloads().map(file => file.name) == ["salt-year-1.png"])
}

test "leaves of two years have their own ridges, and look and read the same after a reload" {
  set_time_limit(12m)
  var visit = Visit()
  tab = visit.tab
  visit.keep_at([403, 650])
  visit.wait_until(1210, draws: false)
  before = read_back(visit)
  expect before.map(leaf => leaf.0) == [
    ["Year 2, 4 of 4", "Dried at 08:33, year 2", "Dried at 17:11, year 2"],
    ["Year 2 · 10:18, 3 of 4", "Under water at 10:18, year 2", "Dried at 13:35, year 1"],
    ["Year 1, 2 of 4", "Dried at 08:27, year 1", "Dried at 13:35, year 1"],
    ["Year 1 · 17:05, 1 of 4", "Under water at 17:05, year 1", "Dried at 13:35, year 1"],
  ]

  tab.reload()
  expect visit.bar() == "White salt, Year 1 · 08:00"
  expect read_back(visit) == before
}

// The bar, two captions and a row of pixels from each of four leaves, the newest first.
fn read_back(visit: Visit) -> List<(List<Text>, List<TestColor>)> {
  visit.tab.press("a")
  List.filled_by(4, _ => {
    visit.draw()
    captions = [the_middle, the_top].filter_map(at => visit.caption_at(at))
    leaf = ([visit.bar()] + captions, visit.row(the_top, 24))
    visit.tab.press("[")
    leaf
  })
}
