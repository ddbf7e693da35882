// Helpers that compare the picture's pixels with the sky itself, as the CPU works it out. They use
// nothing of pane.stet or picture.stet, which choose what each polygon reflects.
import shading { Camera2d, Vec2, floor, vec2 }
import test_tabs { TestColor }
import ./calendar { Tick }
import ./crust
import ./crystals
import ./grain { CpuGrain }
import ./lattice { PolygonId }
import ./ripples { Ripple }
import ./salt { Spot }
import ./sky { Sky }
import ./visit { Visit, spread_over }
import ./world { World }

// Of 255. The picture is dithered by 1, and a texture keeps only about three digits.
const tolerance = 2

// A GPU's sines are approximate, so it may put a star this far from where the CPU does.
const slack: F32 = 0.01

// Expects water to show the present sky, and a tile the sky that it dried under, through crystals.
// In a leaf, the twin's water is expected to have crystals too.
pub fn expect_reflections(visit: Visit, ids: [PolygonId], is_leaf: Bool = false) {
  spots = ids.flat_map(id => clear_spots(visit, id))
  sample = spread_over(spots, min(spots.size, 100))
  var telling = 0
  for k, spot in sample + spots.filter(other => not sample.has(other)) {
    // It looks beyond the sample only where that has too little cloud in it.
    if k >= sample.size and telling >= 10 { break }
    (pan, seen) = (visit.twin.flat.pans[spot.id], visit.color_at(spot.at))
    moment = pan.shows(visit.twin.flat.now) else panic("white salt reflects nothing")
    is_water = pan.is_wet() and not is_leaf
    expect mismatch(seen, spot, moment, is_water) <= tolerance
    if mismatch(seen, spot, moment - 20, is_water) > tolerance { telling += 1 }
  }

  // Plain blue would match almost any moment. These pixels didn't match the second before.
  expect telling >= 10
}

// How far a color is from any that this spot could have, under the sky of this moment.
fn mismatch(seen: TestColor, spot: Spot, moment: Tick, is_water: Bool) -> Int {
  colors = [vec2(0, 0), vec2(1, 1), vec2(1, -1), vec2(-1, 1), vec2(-1, -1)].map(nudge => {
    above = Sky.at(F64(moment)).color_at(spot.at + nudge * slack, spot.blur, CpuGrain {})
    (if is_water { above } else { crystals.over(above, spot) }).to_srgb()
  })

  red = outside(seen.r, colors.map(color => color.r))
  green = outside(seen.g, colors.map(color => color.g))
  blue = outside(seen.b, colors.map(color => color.b))
  max(red, max(green, blue))
}

// How far a byte lies outside the range of these levels.
fn outside(seen: Int, levels: [F32]) -> Int {
  bytes = levels.map(level => (level * 255).round().to_int_clamped(0, 255)).sorted()
  max(bytes[0] - seen, seen - bytes[bytes.size - 1])
}

// The middles of a polygon's pixels that no ridge, bird or raindrop reaches.
fn clear_spots(visit: Visit, id: PolygonId) -> List<Spot> {
  (world, pixel) = (visit.twin, visit.pixel_width())
  middle =
    visit.corner + (((world.crust.sites[id] - visit.corner) / pixel).map(floor) + 0.5) * pixel
  spots = List.filled_by(9, k => {
    at = middle + (vec2(F32(k % 3), F32(k / 3)) - 1) * pixel
    Spot.new(at, pixel, world.crust.sites, CpuGrain {})
  })

  spots.filter(
    spot => spot.id == id
      and spot.ridge.distance > 0.33
      and is_undisturbed(world, spot.at)
      and not is_behind_rain(visit, spot.at)
  )
}

// A drop that's still falling is drawn several polygons from where it will land.
fn is_behind_rain(visit: Visit, at: Vec2) -> Bool {
  view = Camera2d { top_left: visit.corner, size: crust.size / visit.zoom }
  visit.twin.weather.drops.any(drop => {
    streak = Ripple.of(drop, visit.twin.time()).streak(view)
    [streak.across, streak.down].all(
      half => (at - streak.center).dot(half).abs() < half.length_squared()
    )
  })
}

pub fn is_undisturbed(world: World, at: Vec2) -> Bool {
  world.flock.birds.all(bird => (bird.at - at).length() > 3 + bird.height)
    and world.weather.drops.all(drop => (drop.at - at).length() > 0.9)
}
