import test_tabs { BrowserTab, css, wait }
import ./leaf { Occasion, numbered }
import ./visit { Visit, the_middle }

with test_tabs

// Stores leaves from an earlier visit. Each is titled "Year 1", or by hand "Year 2 · 08:00".
fn store_leaves(tab: BrowserTab, occasions: [Occasion]) {
  for k, occasion in occasions {
    entry = Entry {
      id: "{k}",
      added_at: Moment.from_seconds(k),
      is_kept_by_hand: occasion == :keep,
      leaf: numbered(k, occasion),
    }

    tab.store_file("album/{k}", json.encode(entry).bytes)
  }
}

// Which of those are still stored.
fn still_stored(tab: BrowserTab, count: Size) -> List<Int> {
  List.filled_by(count, k => k).filter(k => tab.stored_file("album/{k}") is not none)
}

test "a full album makes room by its oldest year, but only once the new leaf is stored" {
  set_time_limit(6m)
  var visit = Visit()
  tab = visit.tab
  store_leaves(tab, List.filled_by(24, k => if k is 2 | 5 { :years_end } else { :keep }))
  visit.keep_at([13])
  expect visit.messages() == ["Kept."]
  left = still_stored(tab, 24)
  expect left.size == 23 and not left.has(2)

  tab.set_storage_full(true)
  visit.keep_at([26])
  expect visit.messages() == ["Kept for this visit only."]
  titles = visit.titles()
  expect titles.size == 24 and not titles.has("Year 1")

  tab.reload()
  expect still_stored(tab, 24) == left
  expect visit.titles().size == 24 and visit.titles()[4] == "Year 1"
}

test "an album of 24 that were kept by hand takes no Keep and no year, until one is removed" {
  set_time_limit(6m)
  var visit = Visit()
  store_leaves(visit.tab, List.filled(24, Occasion.keep))
  visit.keep_at([13])
  expect visit.messages() == ["The album is full."]
  visit.wait_until(601, draws: false)
  expect visit.titles() == List.filled(24, "Year 2 · 08:00")

  visit.tab.press("a")
  visit.remove_leaf()
  visit.tab.press("a")
  visit.tab.press("k")
  expect visit.messages() == ["Kept."]
  expect still_stored(visit.tab, 24) == List.filled_by(23, k => k)
}

test "a leaf that the browser won't store lasts for the visit, and leaves can still be removed" {
  set_time_limit(6m)
  var visit = Visit()
  tab = visit.tab
  visit.keep_at([13, 26])
  tab.set_storage_full(true)
  visit.keep_at([39, 52])
  expect visit.messages() == ["Kept for this visit only."]
  tab.press("a")
  expect visit.caption_at(the_middle) == "Under water at 10:24, year 1"
  for _ in 0..2 {
    tab.press("[")
    visit.remove_leaf()
  }

  expect visit.bar() == "Year 1 · 10:24, 2 of 2"
  tab.reload()
  expect visit.titles() == ["Year 1 · 08:36"]
}

test "a year's leaf that the browser won't store lasts for the visit, and nothing is said" {
  set_time_limit(12m)
  var visit = Visit(pixels_per_step: 16)
  tab = visit.tab
  visit.wait_until(590, draws: false)
  tab.set_storage_full(true)
  visit.wait_until(601, draws: false)
  expect visit.messages().is_empty() and visit.titles() == ["Year 1"]

  tab.set_storage_full(false)
  tab.reload()
  tab.press("a")
  expect visit.messages() == ["Nothing is kept yet."]
}

const already = "Already in the album."
const for_now = "Kept for this visit only."

test "a leaf that was refused is stored if it's kept again once there's room, and Keep says which" {
  set_time_limit(3m)
  var visit = Visit()
  visit.wait_until(13, draws: false)
  visit.tab.press("p")
  for (is_full, words) in [(true, for_now), (true, for_now), (false, already), (true, already)] {
    visit.tab.set_storage_full(is_full)
    visit.tab.press("k")
    expect visit.messages().first() == words
  }

  visit.tab.reload()
  expect visit.titles() == ["Year 1 · 08:36"]
}

test "a year's leaf that's been kept by hand stays so after a reload, if Keep says that it's in" {
  set_time_limit(6m)
  var visit = Visit()
  tab = visit.tab
  visit.wait_until(601, draws: false)
  tab.press("p")
  tab.set_storage_full(true)
  for _ in 0..3 { tab.press("k") }
  expect visit.messages() == [for_now, for_now, for_now]
  tab.set_storage_full(false)
  tab.press("k")
  expect visit.messages().first() == already

  tab.reload()
  store_leaves(tab, List.filled(23, Occasion.keep))
  tab.press("k")
  expect visit.messages() == ["The album is full."]
  expect visit.titles().last() == "Year 1"
}

test "a damaged leaf is left out, however it's damaged, and the rest still open" {
  set_time_limit(6m)
  visit = Visit()
  tab = visit.tab
  store_leaves(tab, List.filled(3, Occasion.keep))
  whole = (tab.stored_file("album/1") else panic("it was just stored")).text()
  for damaged in [
    concat([""]),
    concat([whole[..whole.size / 2]]),
    concat([whole, [0xff]]),
    concat([whole.replace(`"white","white"]`, `"white"]`)]),
    concat([whole.replace(`"dried":1`, `"dried":-1`)]),
    concat([whole.replace(`"instant":12000`, `"instant":9000000000000000000`)]),
    concat([whole.replace(`"id":"1"`, `"id":"2"`)]),
  ] {
    expect damaged != whole.bytes
    tab.store_file("album/1", damaged)
    tab.reload()
    tab.press("a")
    expect visit.bar() == "Year 2 · 08:00, 2 of 2"
  }

  visit.remove_leaf()
  expect still_stored(tab, 3) == [0, 1]
}

test "leaves that are left out aren't erased to make room, and are back even in a full album" {
  set_time_limit(6m)
  var visit = Visit()
  tab = visit.tab
  store_leaves(tab, List.filled_by(24, k => if k == 0 { :years_end } else { :keep }))
  whole = tab.stored_file("album/1") else panic("it was just stored")
  for key in ["album/0", "album/1"] { tab.store_file(key, "".bytes) }
  visit.keep_at([13, 26, 39])
  expect visit.messages() == ["The album is full."]
  expect still_stored(tab, 24).size == 24 and visit.titles().size == 24

  tab.store_file("album/1", whole.body)
  expect visit.titles().size == 25
}

test "two tabs share their leaves, and each turns away from one that the other removes" {
  set_time_limit(6m)
  var first = Visit()
  first.keep_at([13])
  first.tab.press("p")
  var second = Visit()
  second.keep_at([4, 26])
  second.tab.press("p")
  titles: List<Text> = ["Year 1 · 08:36", "Year 1 · 08:11", "Year 1 · 09:12"]
  expect first.titles() == titles and second.titles() == titles

  // A question about the leaf that has gone mustn't be taken for one about the next.
  for visit in [first, second] {
    visit.tab.press("a")
    visit.tab.press("[")
  }

  second.tab.click("Remove")
  for bar in ["Year 1 · 09:12, 2 of 2", "Year 1 · 08:36, 1 of 1"] {
    first.remove_leaf()
    expect second.bar() == bar and second.tab.count(css("dialog")) == 0
  }

  first.remove_leaf()
  expect second.bar() == "The rains, Year 1 · 09:12"
}

test "tabs whose years end in the same frame add one leaf, and don't overfill the album" {
  set_time_limit(12m)
  visits = [Visit(), Visit()]
  store_leaves(visits[0].tab, List.filled_by(24, k => if k < 2 { :years_end } else { :keep }))
  for visit in visits { visit.tab.reload() }
  for visit in visits { visit.tab.press("h") }
  wait(61s)
  expect visits[0].bar() == visits[1].bar()
  expect still_stored(visits[0].tab, 24) == List.filled_by(23, k => k + 1)
  for visit in visits {
    expect visit.titles() == ["Year 1"] + List<Text>.filled(22, "Year 2 · 08:00") + ["Year 1"]
  }
}
