// Which part of the flat the window shows. The flat always covers the window, whatever its shape.
import shading { Camera2d, Vec2, vec2 }
import vectors
import extra/gestures { Motion }
import extra/zoomable/zoom { Extent, Zoom, point_at }
import ./crust
import ./patch { Patch }

const most_zoom = 6.0

// A point of the window, in CSS pixels. A plain Vec2 is a place on the flat.
pub type Point = vectors.Vec2<F64>

// The window's width and height are in CSS pixels too.
pub type Camera { zoom: Zoom, pub readonly width: F64, pub readonly height: F64 }

pub fn Camera.new() -> Camera { Camera { zoom: Zoom(), width: 1.0, height: 1.0 } }

pub fn Camera.resize(edit self, width: F64, height: F64) {
  (@width, @height) = (max(width, 1.0), max(height, 1.0))
  @follow(Motion { x: 0.0, y: 0.0 })  // This brings the view back inside the flat's edges.
}

pub fn Camera.size(self) -> Point { vectors.vec2(@width, @height) }

pub fn Camera.zoomed_out(self) -> Camera {
  var camera = Camera()
  camera.resize(@width, @height)
  camera
}

pub fn Camera.follow(edit self, motion: Motion) {
  (across, down) = @extents()
  @zoom.follow(motion, across, down, most_zoom)
}

// The place on the flat that's under this point of the window.
pub fn Camera.place_under(self, point: Point) -> Vec2 {
  (across, down) = @extents()
  share_across = point_at(point.x, @zoom.x, @zoom.scale, across)
  share_down = point_at(point.y, @zoom.y, @zoom.scale, down)
  vec2(F32(share_across), F32(share_down)) * crust.size
}

// A patch looks the same size however near the view is, so zooming in gives a finer one.
pub fn Camera.patch_under(self, point: Point) -> Patch {
  Patch { at: @place_under(point), radius: @view().size.length() * 0.036 }
}

pub fn Camera.view(self) -> Camera2d {
  top_left = @place_under(Point.zero())
  Camera2d { top_left, size: @place_under(@size()) - top_left }
}

fn Camera.extents(self) -> (Extent, Extent) {
  flat = crust.size.to_f64()
  pixels = flat * max(@width / flat.x, @height / flat.y)
  (Extent(@width, pixels.x), Extent(@height, pixels.y))
}

test "the view stays on the flat, and isn't stretched" (
  moves: List<(i16, i16, u8)>,
  width: u8,
  height: u8,
) {
  var camera = Camera()
  camera.resize(800.0, 600.0)
  for (dx, dy, scale) in moves {
    camera.follow(Motion { x: 100.0, y: 500.0, dx: F64(dx), dy: F64(dy), scale: F64(scale) / 64.0 })
  }

  camera.resize(F64(width) * 10.0, F64(height) * 10.0)
  seen = camera.view()
  overhang = (seen.top_left + seen.size - crust.size).max(seen.top_left * -1)
  expect overhang.x < 0.01 and overhang.y < 0.01
  expect (F64(seen.size.x / seen.size.y) * camera.height / camera.width - 1.0).abs() < 0.01
}
