// The cubes of salt that grow on a polygon's floor as it dries.
import math { tau }
import shading { Rgb, direction, floor, random, smoothstep, vec2, white }
import ./salt { Spot }

const cubes_per_step: F32 = 4.5

// A color as it's seen through the crystals. Nothing here depends on the time, so a tile looks the
// same at every hour.
pub fn over(color: Rgb, spot: Spot) -> Rgb {
  faceted = color * (1 + facets(spot) * 0.38 + spot.grit * 0.22)
  frost = smoothstep(0.16, 0.03, spot.ridge.distance - spot.grit * 0.2)
  faceted.mix(color * 1.15 + white * 0.025, frost * 0.6)
}

// How much brighter or darker the cubes make this spot, from -1.0 to 1.0. Salt grows as hoppers,
// which are squares that step down toward the middle, and here the tallest hides the others.
fn facets(spot: Spot) -> F32 {
  at = spot.at * cubes_per_step + 2
  sharpness = smoothstep(0.05, 0.015, spot.blur)
  var tallest: F32 = 0, shine: F32 = -0.25
  for corner in [vec2(0, 0), vec2(1, 0), vec2(0, 1), vec2(1, 1)] {
    cube = at.map(floor) + corner
    seed = (cube.x * 500 + cube.y).to_int_clamped(0, 1_000_000) * 3
    (height, turn) = (random(seed), direction(random(seed + 1) * tau))
    offset = (at - cube).rotate(turn) - vec2(0.2, 0)
    outward = offset.max_abs_component() / (0.56 - height * 0.22)
    if outward < 1 and height > tallest {
      side: F32 = if offset.x + offset.y > 0 { 0.2 } else { -0.2 }
      steps = side * floor(outward * 3) / 2 + smoothstep(0.75, 1, outward) * 0.55
      (tallest, shine) = (height, random(seed + 2) - 0.55 + steps * sharpness)
    }
  }

  shine
}
