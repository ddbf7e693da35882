// The polygons are numbered in rows, like a honeycomb's cells. Odd rows sit half a step to the
// right.

pub const columns = 84
pub const rows = 60
pub const polygon_count = columns * rows

pub type PolygonId = Int where 0 <= it < polygon_count

// Past an edge of the flat, this gives the nearest polygon inside.
pub fn id_at(column: Int, row: Int) -> PolygonId {
  row.clamp(0, rows - 1) * columns + column.clamp(0, columns - 1)
}

// At an edge, some of these are repeats or the polygon itself.
pub fn neighbors(id: PolygonId) -> [PolygonId; 6] {
  (column, row) = (id % columns, id / columns)
  left = column - 1 + row % 2
  [
    id_at(column - 1, row),
    id_at(column + 1, row),
    id_at(left, row - 1),
    id_at(left + 1, row - 1),
    id_at(left, row + 1),
    id_at(left + 1, row + 1),
  ]
}

// The six polygons that lie beyond its corners.
pub fn second_neighbors(id: PolygonId) -> [PolygonId; 6] {
  (column, row) = (id % columns, id / columns)
  left = column - 2 + row % 2
  [
    id_at(column, row - 2),
    id_at(column, row + 2),
    id_at(left, row - 1),
    id_at(left + 3, row - 1),
    id_at(left, row + 1),
    id_at(left + 3, row + 1),
  ]
}

test "a polygon is its neighbor's neighbor" {
  for id in 0..polygon_count { expect neighbors(id).all(other => neighbors(other).has(id)) }
}
