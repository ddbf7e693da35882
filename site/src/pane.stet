// What the GPU is told about each polygon, and how it's drawn: as a pane of sky, a tile of the
// mosaic, or bare salt.
import graphics { Texture }
import shading { Rgb, saturate, smoothstep }
import ./calendar { seconds_since }
import ./crystals
import ./pan { Pan }
import ./salt { Spot }
import ./sky { Sky }

// Water takes this long to spread from the middle of a polygon to its ridges.
const spreading_seconds = 0.7

// `kept` is the sky that the polygon last dried under, unless it `is_bare`. `spread` is how far
// water reaches across it, from 0.0 to 1.0. Its ridges `gleam` for a moment after it dries.
pub data Pane { kept: Sky, is_bare: Bool, depth: F32, spread: F32, gleam: F32 }

pub fn Pane.new(pan: Pan, time: F64) -> Pane {
  wet_seconds = if pan.is_wet() { seconds_since(pan.wetted_at, time) } else { 0 }
  dry_seconds = if pan.dried_at is some(tick) { seconds_since(tick, time) } else { 0 }
  Pane {
    kept: Sky.at(F64(pan.dried_at else 0)),
    is_bare: pan.dried_at is none,
    depth: F32(pan.depth()),
    spread: saturate(wet_seconds / spreading_seconds),
    gleam: saturate(min(dry_seconds * 5, 1 - dry_seconds * 0.7)),
  }
}

pub fn Pane.color_at(self, spot: Spot, sky: Sky, grain: Texture) -> Rgb {
  is_water = @spread > 0 and spot.ridge.distance >= (1 - @spread).powi(2) * 0.5 - 0.01
  floor = if @is_bare and not is_water {
    spot.bare(sky, grain)
  } else {
    reflection = (if is_water { sky } else { @kept }).color_at(spot.at, spot.blur, grain)

    // Crystals grow under the last film of water, so a tile doesn't change as it dries.
    growth = if is_water { smoothstep(160, 0, @depth) } else { 1 }
    if growth > 0 { reflection.mix(crystals.over(reflection, spot), growth) } else { reflection }
  }

  spot.with_ridge(floor, sky, smoothstep(250, 1900, @depth), @gleam)
}
