// A viewer presses, holds and releases at random, and the page has to agree with a plain model.
import json
import random
import shading { Vec2, vec2 }
import test_tabs { wait }
import ./album { Entry }
import ./pace { Pace }
import ./visit { Visit, left_spot, the_middle }

with test_tabs

type Step = frame | r | repeat | button | move | aim | gust | pause | hurry | idle_key | keep

// What the viewer is doing. The visit's twin is the model's world.
data Viewer {
  visit: Visit,
  pace: Pace = :natural,
  mouse: Vec2 = left_spot,
  ring: Vec2? = none,
  holds_r: Bool = false,
  holds_button: Bool = false,
}

fn Viewer.rain_at(edit self, at: Vec2) { @visit.twin.call_shower(@visit.patch_at(at)) }

fn Viewer.begin_shower(edit self, at: Vec2) {
  if @pace == :paused { @pace = :natural }
  @rain_at(at)
}

fn Viewer.rain_where_held(edit self) {
  if @holds_r { @rain_at(@ring else the_middle) }
  if @holds_button { @rain_at(@mouse) }
}

// Takes a step on the page and in the model.
fn Viewer.act(edit self, step: Step, edit dice: random.Rng) {
  tab = @visit.tab
  match step {
    :frame => {
      wait(250ms)
      for _ in 0..(@pace.speed * 5.0).to_int_clamped(0, 50) {
        @rain_where_held()
        @visit.twin.advance(0.05)
        @rain_where_held()
      }
    }
    :r => {
      @holds_r = not @holds_r
      if @holds_r { tab.key_down("r") } else { tab.key_up("r") }
      if @holds_r { @begin_shower(@ring else the_middle) }
    }
    :repeat => if @holds_r { tab.key_repeat("r") }
    :button => {
      @holds_button = not @holds_button
      if @holds_button { tab.pointer_down() } else { tab.pointer_up() }
      if @holds_button {
        @ring = none
        @begin_shower(@mouse)
      }
    }
    :move => if not @holds_button or @pace == :paused {
      @ring = none
      @mouse = [left_spot, the_middle, vec2(43, 25)][dice.below(3)]
      @visit.point_at(@mouse)
    }
    :aim => {
      tab.press("shift+right")
      @ring = (@ring else the_middle) + vec2(2, 0)
    }
    :gust => {
      tab.press("g")
      @visit.twin.send_gust(@visit.patch_at(@ring else @mouse))
    }
    :pause => {
      tab.press("p")
      @pace = if @pace == :paused { :natural } else { :paused }
    }
    :hurry => {
      tab.press("h")
      @pace = if @pace == :hurried { :natural } else { :hurried }
    }
    :idle_key => tab.press(["shift", "ctrl", "alt", "x", "0", "escape", "]"][dice.below(7)])
    :keep => {
      // Keep finds the model's leaf in the album only if every tile is the same.
      leaf = @visit.twin.leaf(:keep)
      entry = Entry { id: "model", added_at: Moment.from_seconds(0), is_kept_by_hand: true, leaf }
      tab.store_file("album/model", json.encode(entry).bytes)
      tab.press("k")
      expect @visit.messages().first() == "Already in the album."
    }
  }

  expect @visit.is_on("Pause") == (@pace == :paused)
}

test "a shower falls while it's held and time runs, and only a choice or a new press ends a pause" {
  set_time_limit(24m)
  var dice = random.new(each(1, 2)), viewer = Viewer { visit: Visit() }
  viewer.visit.wait_until(490, draws: false)
  viewer.visit.point_at(viewer.mouse)
  while viewer.visit.twin.flat.now < 580 * 20 {
    viewer.act(Step.all[dice.below(Step.all.size)], edit dice)
  }

  viewer.act(:keep, edit dice)
}
