// Helpers that compare the picture's pixels with the sky itself, as the CPU works it out. They use
// nothing of pane.stet or picture.stet, which choose what each polygon reflects.
import shading { Vec2, floor, vec2 }
import test_tabs { TestColor }
import ./calendar { Tick }
import ./crystals
import ./grain { CpuGrain }
import ./lattice { PolygonId }
import ./salt { Spot }
import ./sky { Sky }
import ./visit { Visit, difference, pixels_per_step, spread_over }
import ./world { World }

// Of 255. The picture is dithered by 1, and a texture keeps only about three digits.
const tolerance = 3

// Expects water to show the present sky, and a tile the sky that it dried under, through crystals.
pub fn expect_reflections(visit: Visit, ids: [PolygonId]) {
  spots = ids.flat_map(id => clear_spots(visit, id))
  var telling = 0
  for spot in spread_over(spots, min(spots.size, 100)) {
    (pan, seen) = (visit.twin.flat.pans[spot.id], visit.color_at(spot.at))
    moment = pan.shows(visit.twin.flat.now) else panic("white salt reflects nothing")
    expect difference(seen, reflection(spot, moment, pan.is_wet())) <= tolerance
    if difference(seen, reflection(spot, moment - 20, pan.is_wet())) > tolerance { telling += 1 }
  }

  // Plain blue would match almost any moment. These pixels didn't match the second before.
  expect telling >= 10
}

fn reflection(spot: Spot, moment: Tick, is_water: Bool) -> TestColor {
  above = Sky.at(F64(moment)).color_at(spot.at, spot.blur, CpuGrain {})
  color = (if is_water { above } else { crystals.over(above, spot) }).to_srgb()
  TestColor { r: byte(color.r), g: byte(color.g), b: byte(color.b) }
}

fn byte(level: F32) -> Int { (level * 255).round().to_int_clamped(0, 255) }

// The middles of a polygon's pixels that no ridge, bird or raindrop reaches.
fn clear_spots(visit: Visit, id: PolygonId) -> List<Spot> {
  (world, pixel) = (visit.twin, F32(1.0 / pixels_per_step))
  middle = ((world.crust.sites[id] / pixel).map(floor) + 0.5) * pixel
  spots = List.filled_by(9, k => {
    at = middle + (vec2(F32(k % 3), F32(k / 3)) - 1) * pixel
    Spot.new(at, pixel, world.crust.sites, CpuGrain {})
  })

  spots.filter(spot => spot.id == id and spot.ridge.distance > 0.33 and is_undisturbed(world, spot.at))
}

pub fn is_undisturbed(world: World, at: Vec2) -> Bool {
  world.flock.birds.all(bird => (bird.at - at).length() > 3 + bird.height)
    and world.weather.drops.all(drop => (drop.at - at).length() > 0.9)
}
