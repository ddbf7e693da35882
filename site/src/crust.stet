// The shape of one year's salt: where its ridges run, and how high each polygon lies.
// Distances are in steps of the lattice, so a polygon is about 1.0 across.
import math { tau }
import shading { Vec2, direction, random, round, sin, sqrt, vec2 }
import ./lattice { PolygonId, columns, id_at, polygon_count, rows }
import ./pan { Floor, highest_floor }
import ./relief

const row_height: F32 = 0.866

// How far a site may stray from its place in the lattice. `polygon_at` relies on this being small.
const most_stray: F32 = 0.37

// The part of the flat that can be seen runs from (0, 0) to here. The polygons go on a little
// beyond it.
pub const size: Vec2 = vec2(80, 48)
const margin: F32 = 1.5

// Each polygon is the ground that's nearer to its site than to any other, but for a little wobble.
pub data Crust { sites: List<Vec2>, floors: List<Floor> }

pub fn Crust.of_year(year: Int) -> Crust {
  sites = List.filled_by(polygon_count, id => {
    (column, row) = (id % columns, id / columns)
    home = vec2(F32(column) + F32(row % 2) / 2, F32(row) * row_height) - margin
    home + direction(chance(year, id, 0) * tau) * (sqrt(chance(year, id, 1)) * most_stray)
  })

  hollows = relief.hollows(year)
  heights =
    List.filled_by(polygon_count, id => relief.height(hollows, sites[id]) + roughness(year, id))
  Crust { sites, floors: graded(heights) }
}

fn chance(year: Int, id: Int, draw: Int) -> F32 { random((year * polygon_count + id) * 4 + draw) }

// Neighbors differ a little in height, so they fill and dry at slightly different times. A few lie
// well below the rest, and become lone panes.
fn roughness(year: Int, id: Int) -> F32 {
  chance(year, id, 2) * 0.6 - chance(year, id, 3).powi(30) * 3.5
}

// Ranks the heights, so that each hour of drying lays about as many tiles as any other. The lowest
// few are spaced farther apart, so the first rain fills them one by one.
fn graded(heights: [F32]) -> List<Floor> {
  var floors: List<Floor> = List.filled(heights.size, 0)
  for rank, id in List.filled_by(heights.size, id => id).sorted_by(id => heights[id]) {
    share = (F32(rank) / F32(heights.size)).pow(0.8)
    floors[id] = (share * F32(highest_floor)).to_int_clamped(0, highest_floor)
  }

  floors
}

// Moves a place a little, which keeps the ridges from looking ruled.
fn wobbled(at: Vec2) -> Vec2 {
  broad = vec2(at.dot(vec2(1.3, 3.9)), at.dot(vec2(4.3, -1.1))).map(sin)
  fine = (vec2(at.dot(vec2(-5.1, 8.3)), at.dot(vec2(7.9, 5.7))) + broad * 2).map(sin)
  at + broad * 0.025 + fine * 0.011
}

// The polygon that a point lies in. The shaders and the CPU both ask this, so they agree.
pub fn polygon_at(sites: [Vec2], point: Vec2) -> PolygonId {
  at = wobbled(point)
  middle_row = round((at.y + margin) / row_height).to_int_clamped(1, rows - 2)
  var nearest: PolygonId = 0, least: F32 = 1e30
  for down in -1..=1 {
    row = middle_row + down
    middle_column = round(at.x + margin - F32(row % 2) / 2).to_int_clamped(1, columns - 2)
    for across in -1..=1 {
      id = id_at(middle_column + across, row)
      distance = (sites[id] - at).length_squared()
      if distance < least { (nearest, least) = (id, distance) }
    }
  }

  nearest
}

// `toward` is a unit vector that points at the ridge.
pub data Ridge { distance: F32, toward: Vec2 }

// The ridge that's nearest to a point in this polygon.
pub fn nearest_ridge(sites: [Vec2], id: PolygonId, point: Vec2) -> Ridge {
  at = wobbled(point)
  var nearest = Ridge { distance: 9, toward: vec2(1, 0) }
  for other in lattice.neighbors(id) { nearest.consider(sites[id], sites[other], at) }
  for other in lattice.second_neighbors(id) { nearest.consider(sites[id], sites[other], at) }
  nearest
}

// Becomes the ridge between these two sites, if that's nearer.
fn Ridge.consider(edit self, site: Vec2, other: Vec2, at: Vec2) {
  toward = (other - site).normalize_or_zero()
  distance = (site.mix(other, 0.5) - at).dot(toward)
  if other != site and distance < @distance { self = Ridge { distance, toward } }
}
