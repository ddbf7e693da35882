import test_tabs { becomes_true, css, wait }
import ./png { Png }
import ./visit { Visit, difference, the_middle }

with test_tabs

test "the saved picture is the whole leaf, whatever the window and the zoom, stored or not" {
  set_time_limit(12m)
  var visit = Visit()
  (tab, canvas) = (visit.tab, css("canvas"))
  tab.set_storage_full(true)
  visit.keep_at([502])
  expect visit.messages() == ["Kept for this visit only."]
  tab.press("a")
  tab.resize(1920, 1152)
  tab.set_gpu_drawing(true)
  wait(250ms)

  // These are exact fractions of the window, since color_at rounds some others a pixel down.
  points = List.filled_by(19 * 13, k => (k % 19 * 105, k / 19 * 90 + 27))
  in_window = points.map(((x, y)) => tab.color_at(canvas, F64(x), F64(y)))

  tab.resize(360, 240)
  for key in ["+", "+", "left"] { tab.press(key) }
  tab.click("Save picture")
  expect becomes_true(5s, () => tab.downloads().size == 1)
  file = tab.downloads()[0]
  png = Png.read(file.body)
  expect (file.name, png.width, png.height) == ("salt-year-1-1224.png", 1920, 1152)
  for k, (x, y) in points {
    expect difference(png.color_at(x, y), in_window[k]) <= 1 and png.color_at(x, y).a == 255
  }
}

test "Save picture waits for a lost GPU to come back, and so does the leaf" {
  set_time_limit(6m)
  var visit = Visit()
  visit.keep_at([25])
  visit.tab.press("a")
  visit.draw()
  before = visit.color_at(the_middle)
  visit.tab.lose_gpu(missing_for: 1s)
  expect visit.tab.is_disabled("Save picture")
  wait(3s)
  visit.draw()
  expect visit.tab.is_enabled("Save picture") and visit.color_at(the_middle) == before
}
