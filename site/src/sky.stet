// The one sky. Its color depends only on the place and the moment, so every pool shows a part of
// the same picture, and a dry polygon can show its own moment again exactly.
import math { tau }
import shading { Rgb, Vec2, cos, exp, rgb, saturate, sin, smoothstep, vec2, white }
import ./calendar
import ./clouds
import ./crust
import ./daylight { Light }
import ./grain { Grain }
import ./stars

// The clouds come round again after this long, so that an F32 can place them however old the world
// is.
const wind_cycle_ticks = 50_000.0

// `phase` says which of daylight's colors it has. `drift` runs from 0.0 to 1.0 over the wind's
// cycle.
pub data Sky { hour: F32, phase: F32, drift: F32, cloudiness: F32, rainbow: F32 }

pub fn Sky.at(ticks: F64) -> Sky {
  hour = F32(calendar.hour(ticks))
  drift = F32(ticks % wind_cycle_ticks / wind_cycle_ticks)

  // Clouds build through the rains and thin in the dry season, and most of them clear at night.
  of_year = F32(ticks / F64(calendar.ticks_per_year) % 1.0)
  cloudiness =
    0.15 + smoothstep(0.2, 1, cos((of_year - 0.24) * tau)) * 0.85 - darkness_at(hour) * 1.3

  // A rainbow stands for half a minute as the rains end.
  rainbow = smoothstep(0.04, 0.015, (of_year - 0.235).abs())
  Sky { hour, phase: daylight.phase(hour), drift, cloudiness, rainbow }
}

// What a leaf of the album is lit by. It has so little cloud that none shades the white salt.
pub fn Sky.clear_noon() -> Sky {
  Sky { hour: 12, phase: daylight.phase(12), drift: 0, cloudiness: -10, rainbow: 0 }
}

pub fn Sky.light(self) -> Light { Light.at(@phase) }

// Where the sun is reflected. It rises on the right, and sets on the left.
pub fn Sky.sun(self) -> Vec2 {
  angle = (@hour - 6) / 24 * tau
  crust.size * vec2(0.5 + cos(angle) * 0.46, 0.42 - sin(angle) * 0.24)
}

// The direction that the light comes from.
pub fn Sky.sunward(self) -> Vec2 { (@sun() - crust.size / 2).normalize_or_zero() }

// From 0.0 by day to 1.0 once the stars are all out.
pub fn Sky.darkness(self) -> F32 { darkness_at(@hour) }

fn darkness_at(hour: F32) -> F32 { smoothstep(6.5, 7.4, (hour - 12).abs()) }

pub fn Sky.color_at(self, at: Vec2, blur: F32, grain: any Grain) -> Rgb {
  light = @light()
  clouds.over(@behind_clouds(at, blur, light, grain), at, self, light, grain)
}

fn Sky.behind_clouds(self, at: Vec2, blur: F32, light: Light, grain: any Grain) -> Rgb {
  distance = (@sun() - at).length()
  open = light.far
    .mix(light.middle, smoothstep(100, 35, distance))
    .mix(light.sunward, smoothstep(55, 0, distance))
  sunlit = open.mix(light.lit.mix(white, 0.4) * 1.1, @glare(distance))
  if @darkness() == 0 { return @with_rainbow(sunlit, at) }
  sunlit + stars.light_at(at, blur, self, grain) * @darkness()
}

// The sun's disk and its halo, from 0.0 to 1.0.
fn Sky.glare(self, distance: F32) -> F32 {
  halo = exp(-distance * 0.5) * 0.9 + exp(-distance * 0.16) * 0.18
  saturate(smoothstep(1.2, 0.8, distance) + halo) * smoothstep(6.6, 5.9, (@hour - 12).abs())
}

// The bow is on the far side from the afternoon sun. `across` runs from violet at -1.0 to red at
// 1.0.
fn Sky.with_rainbow(self, behind: Rgb, at: Vec2) -> Rgb {
  across = ((at - crust.size * vec2(0.4, 1.05)).length() - 41) / 2
  color = rgb(0.55, 0, -0.7).map(peak => exp(-(across - peak).powi(2) * 5))
    + rgb(0.5, 0, 0.5) * smoothstep(-0.5, -1, across)
  strength = smoothstep(1.35, 0.4, across.abs()) * smoothstep(26, 54, at.x)
    * smoothstep(54, 18, at.y) * @rainbow
  behind.mix(color * rgb(1.1, 1.05, 0.9) + rgb(0.2, 0.2, 0.08), strength * 0.42)
}
