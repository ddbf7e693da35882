// The rings that spread on the water, and the falling drops that start them.
import math { tau }
import shading {
  Camera2d, Quad, Rgb, Rgba, Vec2, exp, fract, rgb, rgba, saturate, sin, smoothstep, sqrt, vec2,
}
import ./flamingo { Flamingo }
import ./weather { Drop, drop_ticks }

// As `age` goes from 0.0 to 1.0, the ring spreads to its `reach` and dies away.
pub data Ripple { at: Vec2, age: F32, reach: F32 }

// A drop spends this share of its life in the air, while its ripple's age is still negative.
const falling: F32 = 0.2

pub fn Ripple.of(drop: Drop, time: F64) -> Ripple {
  life = F32(time - F64(drop.fell_at)) / F32(drop_ticks)
  Ripple { at: drop.at, age: (life - falling) / (1 - falling), reach: 0.8 }
}

// A wading bird sets off a ring with each step.
pub fn around(bird: Flamingo) -> List<Ripple> {
  if bird.errand is not :wading { return [] }
  List.filled_by(2, leg => Ripple {
    at: bird.at,
    age: fract(bird.stride / tau + F32(leg) / 2),
    reach: 1.9,
  })
}

pub fn Ripple.quad(self) -> Quad {
  Quad.square(@at, if @age > 0 { @reach } else { 0 })
}

// The slope that the ring gives the water, in red and green.
pub fn Ripple.slope_at(self, at: Vec2) -> Rgba {
  distance = (at - @at).length()
  ahead = distance - sqrt(saturate(@age)) * @reach * 0.8
  wave = sin(ahead * 24) * exp(-ahead * ahead * 40) * smoothstep(@reach, @reach * 0.8, distance)
  slope = (at - @at).normalize_or_zero() * (wave * (1 - @age).powi(2))
  rgba(slope.x, slope.y, 0, 0)
}

// From above, rain is seen as streaks that all slant toward one point.
pub fn Ripple.streak(self, view: Camera2d) -> Quad {
  height = saturate(-@age / falling)
  upward = (@at - view.top_left - view.size * vec2(0.75, 1.5)) * 0.085
  Quad.stroke(
    @at + upward * max(height - 0.45, 0),
    @at + upward * (height + 0.01),
    if @age < 0 { view.size.y * 0.0017 } else { 0 },
  )
}

pub fn streak_color(uv: Vec2, light: Rgb) -> Rgba {
  (light * rgb(0.3, 0.47, 0.78)).with_alpha(
    smoothstep(0.5, 0, (uv.y - 0.5).abs()) * (1 - uv.x) * 0.8
  )
}
