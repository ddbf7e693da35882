// What the GPU is told about each polygon, and how it's drawn: as a pane of sky, a tile of the
// mosaic, or bare salt.
import graphics { Texture }
import shading { Rgb, saturate, smoothstep }
import ./calendar { ticks_per_second }
import ./pan { Pan }
import ./salt { Spot }
import ./sky { Sky }

// Water takes this long to spread from the middle of a polygon to its ridges.
const spreading_seconds = 0.7

// `kept` is the sky that the polygon last dried under, unless it `is_bare`. `spread` is how far
// water reaches across it, from 0.0 to 1.0.
pub data Pane { kept: Sky, is_bare: Bool, depth: F32, spread: F32 }

pub fn Pane.new(pan: Pan, time: F64) -> Pane {
  wet_seconds = if pan.is_wet() { (time - F64(pan.wetted_at)) / F64(ticks_per_second) } else { 0.0 }
  Pane {
    kept: Sky.at(F64(pan.dried_at else 0)),
    is_bare: pan.dried_at is none,
    depth: F32(pan.depth()),
    spread: saturate(F32(wet_seconds / spreading_seconds)),
  }
}

pub fn Pane.color_at(self, spot: Spot, sky: Sky, grain: Texture) -> Rgb {
  is_water = @spread > 0 and spot.ridge.distance >= (1 - @spread).powi(2) * 0.5 - 0.01
  floor = if @is_bare and not is_water {
    spot.bare(sky, grain)
  } else {
    (if is_water { sky } else { @kept }).color_at(spot.at, spot.blur, grain)
  }

  spot.with_ridge(floor, sky, smoothstep(250, 1900, @depth))
}
