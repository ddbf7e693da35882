// Helpers for the tests that open the page and look at its picture.
import shading { Vec2, vec2 }
import test_tabs { BrowserTab, TestColor, css, open_blank_tab, wait }
import ./calendar
import ./crust
import ./lattice { PolygonId }
import ./pace { Pace }
import ./pan { Pan }
import ./patch { Patch }
import ./world { World }

// `twin` is a world that's kept in step with the page's, and says where to look. A test that moves
// the view says where it should now be, by its `zoom` and the place at its top left `corner`.
pub data Visit {
  tab: BrowserTab,
  twin: World,
  pixels_per_step: F32,
  corner: Vec2 = vec2(0, 0),
  zoom: F32 = 1,
}

// The window has the flat's own shape, so it shows all of it.
pub fn Visit.new(has_touch_screen: Bool = false, pixels_per_step: Int = 8) -> Visit {
  tab = open_blank_tab()
  if has_touch_screen { tab.add_touch_screen() }
  tab.add_gpu()
  tab.resize(80 * pixels_per_step, 48 * pixels_per_step)
  tab.set_frame_rate(4)
  tab.visit("/")
  var visit = Visit { tab, twin: World(), pixels_per_step: F32(pixels_per_step) }
  visit.wait_until(1, draws: false)
  visit
}

// Waits until the world is this many seconds old. It hurries most of the way, and at most the last
// frames are drawn.
pub fn Visit.wait_until(edit self, second: Int, draws: Bool = true) {
  seconds = second - @twin.flat.now / 20
  hurried = (seconds - 1) / 10
  @tab.set_gpu_drawing(false)
  @tab.press("h")
  wait(1s * hurried)
  @tab.press("h")
  wait(1s * (seconds - hurried * 10) - 500ms)
  @tab.set_gpu_drawing(draws)
  wait(500ms)
  @twin.advance(F64(seconds))
}

// Lets this many of the world's seconds pass, at the pace that's on, and presses nothing. A plain
// `wait` would leave the twin behind, and `wait_until` goes by the twin's clock.
pub fn Visit.run_for(edit self, seconds: Int, pace: Pace = :natural) {
  wait(1s * seconds / pace.speed.to_int_clamped(1, 100))
  @twin.advance(F64(seconds))
}

pub fn Visit.pixel_width(self) -> F32 { 1 / (@pixels_per_step * @zoom) }

fn Visit.in_window(self, at: Vec2) -> (F64, F64) {
  point = (at - @corner) / @pixel_width()
  (F64(point.x), F64(point.y))
}

pub fn Visit.color_at(self, at: Vec2) -> TestColor {
  (x, y) = @in_window(at)
  @tab.color_at(css("canvas"), x, y)
}

// Such polygons, if they're in sight and their middles are clear of the ridges.
pub fn Visit.polygons(self, is_wanted: fn(Pan) -> Bool) -> List<PolygonId> {
  (low, high) = (@corner + 1, @corner + crust.size / @zoom - 1)
  var found = List<PolygonId>()
  for id, site in @twin.crust.sites {
    is_seen = low.x < site.x < high.x and low.y < site.y < high.y
    is_wide = crust.nearest_ridge(@twin.crust.sites, id, site).distance > 0.35
    if is_seen and is_wide and is_wanted(@twin.flat.pans[id]) { found.push(id) }
  }

  found
}

// This many of them, evenly spaced.
pub fn spread_over<T: Copy>(items: [T], count: Size) -> List<T> {
  expect items.size >= count
  List.filled_by(count, k => items[k * items.size / count])
}

// The middles of thirty such polygons, from all over the picture.
pub fn Visit.places(self, is_wanted: fn(Pan) -> Bool) -> List<Vec2> {
  spread_over(@polygons(is_wanted), 30).map(id => @twin.crust.sites[id])
}

// What share of such polygons have such a color.
pub fn Visit.share(self, is_wanted: fn(Pan) -> Bool, has_color: fn(TestColor) -> Bool) -> F64 {
  places = @places(is_wanted)
  F64(places.count(at => has_color(@color_at(at)))) / F64(places.size)
}

pub fn is_white(color: TestColor) -> Bool { min(color.r, min(color.g, color.b)) > 210 }

pub fn is_blue(color: TestColor) -> Bool { color.b > 170 and color.b > color.g > color.r + 20 }

pub fn is_apricot(color: TestColor) -> Bool { color.r > 200 and color.r > color.g > color.b }

pub fn is_dark(color: TestColor) -> Bool { color.r < 80 and color.g < 80 and color.b < 140 }

pub fn difference(a: TestColor, b: TestColor) -> Int {
  max((a.r - b.r).abs(), max((a.g - b.g).abs(), (a.b - b.b).abs()))
}

// The colors of a row of pixels that starts here.
pub fn Visit.row(self, start: Vec2, count: Size) -> List<TestColor> {
  List.filled_by(count, k => @color_at(start + vec2(F32(k) * @pixel_width(), 0)))
}

// The color in the middle of the polygon that this place is in.
pub fn Visit.color_of_polygon(self, at: Vec2) -> TestColor {
  @color_at(@twin.crust.sites[crust.polygon_at(@twin.crust.sites, at)])
}

pub fn Visit.point_at(self, at: Vec2) {
  (x, y) = @in_window(at)
  @tab.point_at(css("canvas"), x, y)
}

pub fn Visit.finger_down(self, at: Vec2, finger: Int = 1) {
  (x, y) = @in_window(at)
  @tab.finger_down(css("canvas"), x, y, finger: finger)
}

pub fn Visit.finger_tap(self, at: Vec2) {
  @finger_down(at)
  @tab.finger_up()
}

// Calls a shower onto this place, on the page and in its twin.
pub fn Visit.tap(edit self, at: Vec2) {
  @point_at(at)
  @tab.pointer_down()
  @tab.pointer_up()
  @twin.call_shower(@patch_at(at))
}

// Presses the mouse's button with Shift, so that it drags the view and calls no rain.
pub fn Visit.grab_view(self) {
  @tab.key_down("shift")
  @tab.pointer_down()
  @tab.key_up("shift")
}

// Drags the mouse in one move. The twin gets none of the rain that this may call.
pub fn Visit.drag(self, from: Vec2, to: Vec2) {
  @point_at(from)
  @tab.pointer_down()
  @point_at(to)
  @tab.pointer_up()
}

// What a shower or a gust at this place should cover, as the view now is.
pub fn Visit.patch_at(self, at: Vec2) -> Patch {
  Patch { at, radius: crust.size.length() * 0.036 / @zoom }
}

// How many pixels differ sharply from the one before, in a row six polygons long.
pub fn Visit.rough_pixels(self, start: Vec2) -> Int {
  colors = @row(start, 49)
  List.filled_by(48, k => difference(colors[k], colors[k + 1])).count(step => step >= 14)
}

// What the page has said in the last few seconds, the newest first.
pub fn Visit.messages(self) -> List<Text> { @tab.texts(css(".toast")) }

// The album's bar, such as "Year 1, 2 of 2", or else the flat's.
pub fn Visit.bar(self) -> Text { @tab.texts(css(".date > *")).join(", ") }

// Lets the page draw, where no time is to pass in the world.
pub fn Visit.draw(self) {
  @tab.set_gpu_drawing(true)
  wait(500ms)
  @tab.set_gpu_drawing(false)
}

// Opens the album, and turns back through it to give its titles, the oldest first.
pub fn Visit.titles(self) -> List<Text> {
  @tab.press("a")
  var titles = @tab.texts(css(".date h2"))
  while @tab.attribute("Previous", "aria-disabled") == "false" {
    @tab.press("[")
    titles = @tab.texts(css(".date h2")) + titles
  }

  @tab.press("a")
  titles
}

// Whether the button of this pace is pressed in.
pub fn Visit.is_on(self, button: Str) -> Bool {
  state = @tab.attribute(button, "aria-pressed")
  expect state == "true" or state == "false"
  state == "true"
}

// The first shower ends the greeting, so this also tells a test that none has been called.
pub fn Visit.shows_greeting(self) -> Bool { @tab.is_visible("The Salt Keeps the Sky") }

// What the tile that's pointed at says. Water on the flat says nothing.
pub fn Visit.caption(self) -> Text? {
  captions = @tab.texts(css(".kept"))
  expect captions.size <= 1
  captions.first()
}

// The same, once the mouse rests on this place.
pub fn Visit.caption_at(self, at: Vec2) -> Text? {
  @point_at(at)
  @caption()
}

// Rests the mouse on a tile, and expects to be told when the twin's dried.
pub fn Visit.expect_caption(self, id: PolygonId) {
  tick = @twin.flat.pans[id].dried_at else panic("the mosaic isn't finished")
  expect @caption_at(@twin.crust.sites[id])
    == "Dried at {calendar.clock(tick)}, year {calendar.year(tick)}"
}

pub fn dried_at(clock: Str) -> Text { "Dried at {clock}, year 1" }

// The middle of the flat, and the points (320, 16) and (320, 200) of a window that's 1280 wide.
pub const the_middle: Vec2 = vec2(40, 24)
pub const the_top: Vec2 = vec2(20, 1)
pub const left_spot: Vec2 = vec2(20, 12.5)

// It's 17:05 on the first mosaic, 526 seconds in, and the window is 1280 by 768.
pub fn visit_at_dusk() -> Visit {
  var visit = Visit(pixels_per_step: 16)
  visit.wait_until(526, draws: false)
  visit
}

// Keeps a leaf at each of these seconds.
pub fn Visit.keep_at(edit self, seconds: [Int]) {
  for second in seconds {
    @wait_until(second, draws: false)
    @tab.press("k")
  }
}

// Removes the open leaf, and agrees when it's asked.
pub fn Visit.remove_leaf(self) {
  @tab.click("Remove")
  @tab.click(css("dialog button", text: "Remove"))
}
