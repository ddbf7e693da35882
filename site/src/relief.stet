// The lie of the land: a few broad hollows, where each year's pools begin and end.
import shading { Vec2, direction, exp, ln, noise, random, sqrt, vec2 }
import ./crust

// `bottom` is the height of its middle, and `slope` is how steeply its sides rise.
pub data Hollow { at: Vec2, bottom: F32, slope: F32 }

// The first is the widest, and lies near the middle, so that even a narrow window has a pool in it.
// Each of the others takes the emptiest of a few random places.
pub fn hollows(year: Int) -> List<Hollow> {
  var all: List<Hollow> = [Hollow { at: place(year * 1000, 0.2), bottom: 0, slope: 0.72 }]
  for k in 1..5 + year % 3 {
    seed = year * 1000 + k * 100
    choices = List.filled_by(7, choice => place(seed + choice * 2, 0.84))
    at = choices.max_by(choice => height(all, choice)) else panic("there are always choices")
    all.push(Hollow {
      at,
      bottom: random(seed + 50).powi(2) * 3,
      slope: 0.85 + random(seed + 51) * 0.45,
    })
  }

  all
}

fn place(seed: Int, spread: F32) -> Vec2 {
  ((vec2(random(seed), random(seed + 1)) - 0.5) * spread + 0.5) * crust.size
}

// Each hollow is a cone with a rounded tip. Noise bends their outlines, and where they meet, the
// ground takes a smoothed minimum.
pub fn height(all: [Hollow], at: Vec2) -> F32 {
  wander = at.rotate(direction(0.5)) / 11 + all[0].at * 9
  bent = at + bend(wander) * 10 + bend(wander * 2.4) * 3
  -1.3 * ln(all.sum(hollow => {
    rise = (sqrt((bent - hollow.at).length_squared() + 25) - 5) * hollow.slope
    exp((hollow.bottom + rise) / -1.3)
  }))
}

fn bend(at: Vec2) -> Vec2 { vec2(noise(at), noise(at + 31.5)) - 0.5 }

test "every year has several hollows, which are in sight and well apart" {
  for year in 1..200 {
    all = hollows(year)
    expect all.size >= 5
    for k, hollow in all {
      expect 0 < hollow.at.x < crust.size.x and 0 < hollow.at.y < crust.size.y
      expect all[..k].all(other => (other.at - hollow.at).length() > 5)
    }
  }
}
