// The night sky: stars and the Milky Way, which wheel slowly round the south pole, and meteors.
import shading {
  Rgb, Vec2, direction, exp, floor, fract, random, rgb, saturate, sin, smoothstep, vec2,
}
import ./crust
import ./grain { Grain }
import ./sky { Sky }

const pole: Vec2 = vec2(46, 52)

// `blur` is a pixel's width, which no star is drawn much smaller than.
pub fn light_at(at: Vec2, blur: F32, sky: Sky, grain: any Grain) -> Rgb {
  from_midnight = if sky.hour > 12 { sky.hour - 24 } else { sky.hour }
  on_chart = (at - pole).rotate(direction(0.45 - from_midnight * 0.03)) + vec2(0, 28)
  band = exp(-((on_chart.y + sin(on_chart.x * 0.06) * 2) / 9).powi(2))
  faint = field(on_chart, 0.42, 0.012, blur, sky) * (0.3 + band * 0.8)
  plain = field(on_chart.rotate(direction(1)), 0.72, 0.034, blur, sky) * 3
  bright = field(on_chart.rotate(direction(2)), 4.3, 0.07, blur, sky) * 4
  milky_way(on_chart, band, grain) + faint + plain + bright + meteor(at, sky)
}

// One star in each square of a grid.
fn field(on_chart: Vec2, spacing: F32, radius: F32, blur: F32, sky: Sky) -> Rgb {
  square = (on_chart / spacing).map(floor)
  seed = ((square.x + 500) * 1000 + square.y + 500).to_int_clamped(0, 1_000_000) * 4
  center = (square + 0.2 + vec2(random(seed), random(seed + 1)) * 0.6) * spacing
  (brightness, kind) = (random(seed + 2).powi(3), random(seed + 3))

  drawn = max(radius, blur * 0.62)
  distance = (on_chart - center).length()
  halo = smoothstep(spacing * 0.2, 0, distance).powi(4) * 0.035
  twinkle = 0.8 + sin(sky.drift * 6000 * (1 + kind) + kind * 90) * 0.2
  color = rgb(0.6, 0.75, 1).mix(rgb(1, 0.8, 0.55), kind * kind)
  color * ((exp(-(distance / drawn).powi(2)) * radius / drawn + halo) * brightness * twinkle)
}

// A band of glowing haze, with dark lanes of dust along its middle.
fn milky_way(on_chart: Vec2, band: F32, grain: any Grain) -> Rgb {
  (broad, fine) = (grain.noise_at(on_chart / vec2(70, 45)), grain.noise_at(on_chart / 17))
  haze = band * smoothstep(0.15, 0.9, broad.r * 0.7 + fine.r * 0.3)
  lane = smoothstep(3.2, 0, (on_chart.y + (broad.g - 0.5) * 17 + (fine.g - 0.5) * 8).abs())
  core = exp(-(on_chart.x / 30).powi(2))
  (rgb(0.045, 0.05, 0.17) * haze + rgb(0.62, 0.36, 0.34) * (haze.powi(3) * core))
    * (1 - lane * 0.85)
}

// One falls every five seconds, and a polygon that dries just then keeps a piece of it.
fn meteor(at: Vec2, sky: Sky) -> Rgb {
  count = sky.drift * 500
  (seed, progress) = (count.to_int_clamped(0, 500) * 3, fract(count) * 4)
  heading = direction(0.4 + random(seed) * 2.3)
  head = vec2(random(seed + 1), random(seed + 2) * 0.7) * crust.size + heading * (progress * 22)
  behind = saturate((head - at).dot(heading) / 9)
  distance = (at - head + heading * (behind * 9)).length()
  rgb(1.6, 1.9, 2) * (
    smoothstep(0.11, 0, distance) * (1 - behind).powi(3) * saturate(progress * (1 - progress) * 4)
  )
}
