import ./lattice { columns, id_at }

// The ground climbs evenly from the left edge to the right.
fn slope() -> Flat {
  Flat.new(List.filled_by(polygon_count, id => Floor(id % columns * 120)))
}

fn run_until(edit flat: Flat, tick: Tick) {
  while flat.now < tick { flat.tick() }
}

test "the rains fill the lowest polygons first" {
  var flat = slope()
  run_until(edit flat, calendar.rains_start)
  expect not flat.pans.any(pan => pan.is_wet())

  flat.tick()
  for id, pan in flat.pans { expect pan.is_wet() == (id % columns == 0) }
}

test "each polygon keeps the tick at which the water left it, until the next rains" {
  var flat = slope()
  run_until(edit flat, calendar.ticks_per_year)

  // Column 50 is half as high as the flood, so it dries halfway through the drying.
  expect flat.pans[id_at(50, 7)].shows(flat.now) == 7200
  expect flat.pans[id_at(0, 7)].shows(flat.now) == 9800

  run_until(edit flat, 12_100)
  expect flat.pans[id_at(50, 7)].shows(flat.now) == 7200
  expect flat.pans[id_at(0, 7)].shows(flat.now) == 12_100
}
