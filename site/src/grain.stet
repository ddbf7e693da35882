// A texture of noise that repeats without a seam. Reading it is far cheaper than working out the
// noise at each pixel. Red and green are two different soft noises. Blue is rounded billows, and
// alpha is only the largest of those.
import graphics { Sampler, Texture }
import math { tau }
import shading { Rgba, Vec2, direction, floor, mix, modulo, random, rgba, vec2 }

const pixels = 512

// The sky reads its noise through this, so that a test can work out on the CPU, where there are no
// textures, what each pixel should reflect.
pub trait Grain { noise_at(self, uv: Vec2) -> Rgba }

Texture is Grain {
  fn noise_at(self, uv: Vec2) -> Rgba { @sample(uv) }
}

pub fn texture() -> Texture {
  grain = graphics.create_writable_texture(pixels, pixels, sampler: Sampler { mipmaps: false })
  grain.fill((x, y) => octaves(vec2(F32(x), F32(y)) / F32(pixels)))
  grain
}

fn octaves(uv: Vec2) -> Rgba {
  var sum = rgba(0.5, 0.5, 0.5, 0.5), period: F32 = 4, weight: F32 = 0.5
  for octave in 0..6 {
    at = uv * period
    dome = billow(at, period)
    large_dome = if octave < 3 { dome } else { 0 }
    sum += rgba(swell(at, period, 0), swell(at + 0.5, period, 1), dome, large_dome) * weight
    (period, weight) = (period * 2, weight * 0.52)
  }

  sum
}

// A random direction for each corner of a grid that repeats after `period` cells.
fn arrow(corner: Vec2, period: F32, layer: F32) -> Vec2 {
  seed = modulo(corner.x, period) + (modulo(corner.y, period) + period + layer * 256) * 256
  direction(random(seed.to_int_clamped(0, 1_000_000)) * tau)
}

// Gradient noise, around 0.0.
fn swell(at: Vec2, period: F32, layer: F32) -> F32 {
  cell = at.map(floor)
  ease = (at - cell).map(t => t * t * t * (t * (t * 6 - 15) + 10))
  var sum: F32 = 0
  for corner in [vec2(0, 0), vec2(1, 0), vec2(0, 1), vec2(1, 1)] {
    weight = mix(1 - ease.x, ease.x, corner.x) * mix(1 - ease.y, ease.y, corner.y)
    sum += arrow(cell + corner, period, layer).dot(at - cell - corner) * weight
  }

  sum
}

// A dome around each of many scattered points, around 0.0.
fn billow(at: Vec2, period: F32) -> F32 {
  var nearest: F32 = 1
  for k in 0..9 {
    cell = at.map(floor) + vec2(F32(k % 3), F32(k / 3)) - 1
    nearest = min(nearest, (cell + 0.5 + arrow(cell, period, 2) * 0.4 - at).length_squared())
  }

  0.21 - nearest
}
