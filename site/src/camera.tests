// Moving the view on the page.
import test_tabs { css }
import ./reflections { expect_reflections }
import ./visit { Visit, is_blue, is_white, spread_over }

with test_tabs

pub type Move = pinch | two_fingers | shift_drag | arrows | narrow_window

// Each move begins with a pinch that doubles the scale about (20, 12), since the whole flat has
// nowhere to pan to. The corners are worked out by hand, at 16 pixels to a step.
pub fn move_view(edit visit: Visit, move: Move) {
  (tab, canvas) = (visit.tab, css("canvas"))
  tab.finger_down(canvas, 120.0, 96.0)
  tab.finger_down(canvas, 200.0, 96.0, finger: 2)
  tab.finger_move(canvas, 80.0, 96.0)
  tab.finger_move(canvas, 240.0, 96.0, finger: 2)
  if move == :two_fingers {
    tab.finger_move(canvas, 304.0, 128.0, finger: 2)
    tab.finger_move(canvas, 144.0, 128.0)
  }

  tab.finger_up()
  tab.finger_up(finger: 2)
  visit.zoom = 2
  match move {
    :pinch => visit.corner = vec2(10, 6)
    :two_fingers => visit.corner = vec2(6, 4)
    :shift_drag => {
      tab.key_down("shift")
      tab.point_at(canvas, 400.0, 200.0)
      tab.pointer_down()
      tab.point_at(canvas, 80.0, 40.0)
      tab.pointer_up()
      tab.key_up("shift")
      visit.corner = vec2(30, 16)
    }
    :arrows => {
      for _ in 0..3 { tab.press("right") }
      for _ in 0..5 { tab.press("down") }
      visit.corner = vec2(22, 18)
    }
    :narrow_window => {
      tab.resize(320, 384)
      visit.corner = vec2(20, 6)
    }
  }
}

test "once the view has moved, the picture and the caption show the tiles that are there" {
  set_time_limit(12m)
  var visit = Visit()
  move_view(edit visit, each(Move.all))
  expect visit.shows_greeting()
  visit.wait_until(502)

  // This part of the window is inside even the narrow one, and above the bar.
  sites = visit.twin.crust.sites
  tiles =
    visit.polygons(_ => true).filter(id => (sites[id] - visit.corner).max_abs_component() < 17)
  expect_reflections(visit, tiles)
  for id in spread_over(tiles, 12) { visit.expect_caption(id) }
}

test "the wheel zooms in on the pool under it, and 0 shows the whole flat again" {
  set_time_limit(12m)
  var visit = Visit()
  visit.wait_until(25)
  shore = vec2(39, 9)
  expect is_white(visit.color_at(shore))

  for _ in 0..8 { visit.tab.scroll_by(css("canvas"), 0.0, -200.0) }
  visit.wait_until(26)

  // A flamingo may stand at any one point of the pool.
  expect visit.row(shore, 60).count(is_blue) > 40

  // The keys have to work while a button has the focus, as it does after a click.
  visit.tab.focus("Hurry")
  visit.tab.press("0")
  visit.wait_until(27)
  expect is_white(visit.color_at(shore))
}
