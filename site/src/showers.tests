// Calling a shower on the page: what calls one, and where it lands.
import shading { vec2 }
import test_tabs { wait }
import ./camera { Move, move_view }
import ./crust
import ./lattice
import ./visit { Visit, is_apricot, is_blue, is_white, the_middle, the_top }

with test_tabs

test "a shower at dusk turns blue tiles apricot for good, and leaves the others" {
  set_time_limit(12m)
  var visit = Visit()
  (touched, left) = (vec2(39, 27), the_top)
  visit.wait_until(525)
  before = visit.color_of_polygon(left)
  expect is_blue(visit.color_of_polygon(touched))

  visit.tap(touched)
  visit.wait_until(566)
  expect is_apricot(visit.color_of_polygon(touched))
  expect visit.color_of_polygon(left) == before
}

test "a quick drag rains along the whole stroke, and starts time if it was stopped" {
  set_time_limit(3m)
  var visit = Visit()
  visit.tab.click("Pause")
  visit.drag(vec2(20, 6), vec2(60, 6))
  visit.wait_until(4)
  along = List.filled_by(20, k => vec2(21 + F32(k) * 2, 6))
  expect along.count(at => is_blue(visit.color_of_polygon(at))) > 14
  expect is_white(visit.color_of_polygon(vec2(70, 6)))
}

test "a pinch calls no rain, but a tap does, and so does R" {
  set_time_limit(3m)
  var visit = Visit()
  places = [vec2(25, 6), vec2(30, 6), vec2(15, 30), the_middle]
  visit.finger_down(places[0])
  visit.finger_down(places[1], finger: 2)
  visit.tab.finger_up()
  visit.tab.finger_up(finger: 2)
  visit.finger_tap(places[2])
  visit.tab.press("r")
  visit.wait_until(4)
  expect places.map(at => is_white(visit.color_of_polygon(at))) == [true, true, false, false]
}

test "a finger rains only once it has waited for a second one, and not if it's canceled" {
  set_time_limit(6m)
  visit = Visit()
  (tab, spot) = (visit.tab, vec2(25, 18.75))
  tab.set_frame_rate(50)
  wait(500ms)
  visit.finger_down(spot)
  wait(150ms)
  visit.finger_down(spot + vec2(5, 0), finger: 2)
  wait(500ms)
  tab.finger_up(finger: 2)
  wait(500ms)
  tab.finger_up()
  expect visit.shows_greeting()

  visit.finger_down(spot)
  tab.cancel_touch()
  wait(500ms)
  expect visit.shows_greeting()

  visit.finger_down(spot)
  wait(300ms)
  expect not visit.shows_greeting()
}

test "a tap that comes before the GPU has started rains where it landed" {
  set_time_limit(3m)
  var visit = Visit()
  visit.tab.lose_gpu(missing_for: 1s)
  visit.tab.reload()
  visit.tap(vec2(20, 12))
  wait(4s)
  visit.draw()
  expect is_blue(visit.color_of_polygon(vec2(20, 12)))
}

test "once the view has moved, a finer shower lands under the pointer, or for R in the middle" {
  set_time_limit(12m)
  var visit = Visit()
  move_view(edit visit, each(Move.two_fingers, Move.shift_drag))
  visit.wait_until(495, draws: false)
  (tapped, middle) = (visit.corner + vec2(9, 8), visit.corner + vec2(20, 12))
  visit.tap(tapped)
  visit.tab.press("r")
  visit.twin.call_shower(visit.patch_at(middle))
  visit.wait_until(520, draws: false)

  // With the whole flat in view, a shower reaches 3.36 steps.
  (sites, pans) = (visit.twin.crust.sites, visit.twin.flat.pans)
  for aim in [tapped, middle] {
    center = sites[crust.polygon_at(sites, aim)]
    for id, site in sites {
      distance = (site - center).length()
      if distance > 3.3 { continue }
      is_new = pans[id].dried_at is some(tick) and tick > 495 * 20
      may_get_runoff = lattice.neighbors(id)
        .any(from => (sites[from] - center).length() < 1.68 and pans[from].floor > pans[id].floor)
      if distance < 1.68 { expect is_new } else { expect may_get_runoff or not is_new }
      visit.expect_caption(id)
    }
  }
}
