// How one flamingo moves. It wades while the water lasts, and flies when it has to.
import math { tau }
import shading { Vec2, clamp, direction, mix, modulo, random, sin, smoothstep }
import extra/space { signed_angle_between }

const wading_speed: F32 = 0.5
const flying_speed: F32 = 6
const cruising_height: F32 = 4

// Nearer than this to where it means to land, it stops steering and flutters straight down.
const landing_distance: F32 = 4

pub type Errand = wading | flying_to(Vec2) | leaving

// `stride` and `wingbeat` are the angles that its legs and wings have reached in their cycles, and
// `appetite` is the same for its slow round of walking and feeding. `wings` runs from folded at 0.0
// to spread at 1.0. `quirk` is a number from 0.0 to 1.0 that makes it a little unlike the others.
pub data Flamingo {
  at: Vec2,
  quirk: F32,
  errand: Errand,
  heading: F32 = 0,
  height: F32 = cruising_height,
  speed: F32 = flying_speed,
  wings: F32 = 1,
  stride: F32 = 0,
  wingbeat: F32,
  appetite: F32,
}

pub fn Flamingo.arriving(number: Int, at: Vec2, goal: Vec2) -> Flamingo {
  quirk = random(number)
  Flamingo { at, quirk, errand: :flying_to(goal), wingbeat: quirk * 40, appetite: quirk * 90 }
}

// How far its head is lowered to feed, from 0.0 to 1.0.
pub fn Flamingo.bow(self) -> F32 { smoothstep(0.1, 0.55, sin(@appetite)) * (1 - @wings) }

pub fn Flamingo.wade(edit self, wish: Vec2, seconds: F32) {
  @turn_toward(wish, 0.7, seconds)
  @speed = mix(@speed, wading_speed * (1 - @bow() * 0.75), seconds * 3)
  @at += direction(@heading) * (@speed * seconds)
  @height = mix(@height, 0, seconds * 8)
  @wings = max(@wings - seconds * 1.2, 0)
  @stride = modulo(@stride + @speed * seconds * 7, tau)
  @appetite = modulo(@appetite + seconds * (0.3 + @quirk * 0.2), tau)
}

pub fn Flamingo.fly(edit self, goal: Vec2, seconds: F32) {
  way = goal - @at
  is_landing = way.length() < landing_distance
  @turn_toward(way, 1.8, seconds)
  @speed = mix(@speed, min(0.8 + way.length() * 0.6, flying_speed), seconds * 2)
  course = if is_landing { way.normalize_or_zero() } else { direction(@heading) }
  @at += course * min(@speed * seconds, way.length())
  @height += clamp(min(way.length() * 0.25, cruising_height) - @height, seconds * -2, seconds * 1.3)
  @wings = min(@wings + seconds * 3, 1)
  @wingbeat = modulo(@wingbeat + seconds * (9 + @quirk * 2), tau)
}

// `rate` is the most that it turns in a second, in radians.
fn Flamingo.turn_toward(edit self, wish: Vec2, rate: F32, seconds: F32) {
  turn = signed_angle_between(direction(@heading), wish)
  @heading = modulo(@heading + clamp(turn * 2, -1, 1) * rate * seconds, tau)
}
