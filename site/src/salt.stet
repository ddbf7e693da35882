// How the salt looks: its white floors and its ridges.
import shading { Rgb, Vec2, random, rgb, saturate, smoothstep, vec2, white }
import ./clouds
import ./crust { Ridge }
import ./grain { Grain }
import ./lattice { PolygonId }
import ./sky { Sky }

// One pixel's place on the ground. `blur` is the pixel's width, and `grit` is fine noise around
// 0.0.
pub data Spot { at: Vec2, id: PolygonId, ridge: Ridge, grit: F32, blur: F32 }

pub fn Spot.new(at: Vec2, blur: F32, sites: [Vec2], grain: any Grain) -> Spot {
  id = crust.polygon_at(sites, at)
  ridge = crust.nearest_ridge(sites, id, at)
  grit = grain.noise_at(at.rotate(vec2(1.1, 0.6))).b - 0.5
  Spot { at, id, ridge, grit, blur }
}

pub fn Spot.bare(self, sky: Sky, grain: any Grain) -> Rgb {
  shade = white.mix(rgb(0.86, 0.895, 0.96), clouds.shadow(@at, sky, grain))
  sky.light().ground * shade * rgb(0.9, 0.905, 0.91) * (0.97 + random(@id) * 0.05 + @grit * 0.12)
}

// Draws the ridge and its shadow over the floor's color. As `drowned` goes from 0.0 to 1.0, the
// ridge narrows to its crest, and then fades from sight under the water. `gleam` lights it up.
pub fn Spot.with_ridge(self, floor: Rgb, sky: Sky, drowned: F32, gleam: F32) -> Rgb {
  width = (0.048 + gleam * 0.03 + @grit * 0.07) * (1 - drowned * 0.8)
  facing = -@ridge.toward.dot(sky.sunward())
  shadow = smoothstep(width + 0.09 + @blur, width, @ridge.distance) * smoothstep(0.6, -0.7, facing)
  shaded = floor.mix(floor * rgb(0.55, 0.62, 0.76), shadow * (1 - drowned).powi(2))

  // At night the ridges are as dark as the lead in a stained window.
  ground = sky.light().ground
  flank = saturate(@ridge.distance / width)
  crest = ground.mix(ground * ground, sky.darkness()).mix(rgb(1.3, 1.25, 1.1), gleam)
    * (1 + (facing * 0.2 - 0.1) * flank + @grit * 0.45)
  cover = smoothstep(width + @blur * 0.7, width - @blur * 0.7, @ridge.distance)
  shaded.mix(crest, cover * (1 - drowned).powi(2))
}
