// What the GPU is told about each polygon, and how it's drawn: as a pane of sky, a tile of the
// mosaic, or bare salt.
import shading { Rgb, Rgba, Vec2, clamp, rgb, saturate, smoothstep }
import ./calendar { Tick, seconds_since }
import ./crystals
import ./grain { Grain }
import ./leaf { Tile }
import ./pan { Pan }
import ./salt { Spot }
import ./sky { Sky }

// Water takes this long to spread from the middle of a polygon to its ridges.
const spreading_seconds = 0.7

// `kept` is the sky that the polygon last dried under, unless it `is_bare`. `spread` is how far
// water reaches across it, from 0.0 to 1.0. Its ridges `gleam` for a moment after it dries.
pub data Pane { kept: Sky, is_bare: Bool, depth: F32, spread: F32, gleam: F32 }

pub fn Pane.new(pan: Pan, time: F64) -> Pane {
  // Whatever the time, the GPU is told that a dry polygon has no water, and is given the sky of the
  // moment that the flat's rules say it shows.
  claim pan.is_wet() or result.spread == 0
  claim pan.is_wet() or every now: Tick {
    if pan.shows(now) is some(tick) {
      not result.is_bare and identical(result.kept, Sky.at(F64(tick)))
    } else {
      result.is_bare
    }
  }

  wet_seconds = if pan.is_wet() { seconds_since(pan.wetted_at, time) } else { 0 }
  dry_seconds = if pan.dried_at is some(tick) { seconds_since(tick, time) } else { 0 }
  Pane {
    kept: Sky.at(F64(pan.dried_at else 0)),
    is_bare: pan.dried_at is none,
    depth: F32(pan.depth()),
    spread: saturate(wet_seconds / spreading_seconds),
    gleam: saturate(min(dry_seconds * 5, 1 - dry_seconds * 0.7)),
  }
}

pub fn Pane.of_tile(tile: Tile) -> Pane {
  // A leaf has no water, and each of its tiles is given the sky of its own moment.
  claim result.spread == 0 and result.is_bare == (tile is :white)
  claim if tile.moment() is some(tick) { identical(result.kept, Sky.at(F64(tick))) }

  kept = Sky.at(F64(tile.moment() else 0))
  Pane { kept, is_bare: tile is :white, depth: 0, spread: 0, gleam: 0 }
}

// What any water at a spot would show besides the sky: the ripples' `slope`, and the birds'
// reflections.
pub data Surface { slope: Vec2, birds: Rgba }

pub fn Pane.color_at(self, spot: Spot, surface: Surface, sky: Sky, grain: any Grain) -> Rgb {
  var floor = @floor_color(spot, surface.slope, sky, grain)
  if @has_water_at(spot) {
    floor = floor * (1 - surface.birds.a * 0.5) + surface.birds.rgb() * 0.3
  } else {
    // On dry salt, the same shape serves as a bird's shadow.
    floor = floor.mix(floor * rgb(0.66, 0.72, 0.85), surface.birds.a)
  }

  spot.with_ridge(floor, sky, smoothstep(550, 2000, @depth), @gleam)
}

fn Pane.has_water_at(self, spot: Spot) -> Bool {
  @spread > 0 and spot.ridge.distance >= (1 - @spread).powi(2) * 0.5 - 0.01
}

// Water and tiles ask the sky the same question, and differ in the moment that they ask about.
fn Pane.floor_color(self, spot: Spot, slope: Vec2, sky: Sky, grain: any Grain) -> Rgb {
  is_water = @has_water_at(spot)
  if @is_bare and not is_water { return spot.bare(sky, grain) }

  (moment, tilt) = if is_water { (sky, slope) } else { (@kept, Vec2.zero()) }
  glint = clamp(tilt.dot(sky.sunward()), -1, 1)
  reflection = moment.color_at(spot.at + tilt * 0.7, spot.blur, grain) * (1 + glint * 0.55)
    + sky.light().lit * (tilt.length() * 0.3)

  // Crystals grow under the last film of water, so a tile doesn't change as it dries.
  growth = if is_water { smoothstep(160, 0, @depth) } else { 1 }
  if growth > 0 { reflection.mix(crystals.over(reflection, spot), growth) } else { reflection }
}
