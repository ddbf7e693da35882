// Two layers of cloud: thin streaks high up, and heaps of cumulus below them. Each moves by a whole
// number of the grain's widths as `drift` goes from 0.0 to 1.0, so there's no jump when it starts
// over.
import shading { Rgb, Vec2, exp, smoothstep, sqrt, vec2 }
import ./daylight { Light }
import ./grain { Grain }
import ./sky { Sky }

// Draws both layers over the color of the sky behind them.
pub fn over(behind: Rgb, at: Vec2, sky: Sky, light: Light, grain: any Grain) -> Rgb {
  veiled = blend(behind, light.lit, streaks(at, sky, grain))
  here = heap(at, sky, grain)
  if here.rough <= 0 { return veiled }

  // A part is bright if the cloud thins toward the sun. A short step finds the small billows, and a
  // long one the large.
  to_sun = sky.sun() - at
  step = to_sun / (to_sun.length() + 6)
  (near, far) = (heap(at + step * 0.6, sky, grain), heap(at + step * 2.6, sky, grain))
  thinning = (here.rough - near.rough) * 1.6
    + (here.smooth - near.smooth) * 2.6
    + (here.smooth - far.smooth) * 2
  brightness = smoothstep(-0.2, 1.15, 0.8 + thinning - here.smooth * 1.7)
  lining = smoothstep(0.14, 0, here.rough) * exp(-to_sun.length() * 0.06) * 0.5
  color = blend(light.shade, light.lit, brightness) + light.lit * lining
  blend(veiled, color, 1 - exp(-(here.rough * 17).pow(1.4)))
}

// Mixes two colors as the eye expects, so that a thin cloud doesn't turn the blue behind it gray.
fn blend(from: Rgb, to: Rgb, share: F32) -> Rgb {
  from.map(sqrt).mix(to.map(sqrt), share).map(root => root * root)
}

// How thick the cumulus is, with and without its finest billows. It's negative in clear sky.
data Thickness { rough: F32, smooth: F32 }

// The billows move a little faster than the banks that they're on, so the clouds change shape as
// they go.
fn heap(at: Vec2, sky: Sky, grain: any Grain) -> Thickness {
  bank =
    grain.noise_at(at / vec2(112, 84) + vec2(-14, 3) * sky.drift).r - 0.99 + sky.cloudiness * 0.15
  billows = grain.noise_at(at / 43 + vec2(-44, 4) * sky.drift)
  Thickness { rough: bank + billows.b * 0.6, smooth: bank + billows.a * 0.6 }
}

fn streaks(at: Vec2, sky: Sky, grain: any Grain) -> F32 {
  patch = grain.noise_at(at / 210 + vec2(-3, 0) * sky.drift).g
  along = at.rotate(vec2(0.92, 0.39)) / vec2(170, 26) + vec2(-4 * sky.drift, patch * 0.6)
  strength = 0.55 - sky.darkness() * 0.42
  smoothstep(0.42, 0.85, grain.noise_at(along).g) * smoothstep(0.4, 0.65, patch) * strength
}

// How much shade the cumulus casts on the ground, from 0.0 to 1.0.
pub fn shadow(at: Vec2, sky: Sky, grain: any Grain) -> F32 {
  smoothstep(-0.06, 0.16, heap(at + vec2(9, -7), sky, grain).smooth)
}
