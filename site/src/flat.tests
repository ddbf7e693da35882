import ./lattice { columns, id_at }

// The ground climbs evenly from the left edge to the right.
fn slope() -> Flat {
  Flat.new(List.filled_by(polygon_count, id => Floor(id % columns * 120)))
}

// White salt as a year begins, so that a test needn't wait for a late one.
pub fn white_in_year(year: Int, floors: [Floor]) -> Flat {
  Flat { ..Flat.new(floors), now: (year - 1) * calendar.ticks_per_year }
}

fn run_until(edit flat: Flat, tick: Tick) {
  while flat.now < tick { flat.tick() }
}

test "the rains fill the lowest polygons first" {
  var flat = slope()
  run_until(edit flat, calendar.rains_start)
  expect not flat.pans.any(pan => pan.is_wet())

  flat.tick()
  for id, pan in flat.pans { expect pan.is_wet() == (id % columns == 0) }
}

test "each polygon keeps the tick at which the water left it, until the next rains" {
  var flat = slope()
  run_until(edit flat, calendar.ticks_per_year)

  // Column 50 is half as high as the flood, so it dries halfway through the drying.
  expect flat.pans[id_at(50, 7)].shows(flat.now) == 7200
  expect flat.pans[id_at(0, 7)].shows(flat.now) == 9800

  run_until(edit flat, 12_100)
  expect flat.pans[id_at(50, 7)].shows(flat.now) == 7200
  expect flat.pans[id_at(0, 7)].shows(flat.now) == 12_100
}

test "rain on a dry polygon gives it a new moment, and leaves its neighbor's alone" {
  var flat = slope()
  run_until(edit flat, 10_000)
  flat.rain_on(id_at(50, 7), 500)
  run_until(edit flat, 11_000)
  expect flat.pans[id_at(50, 7)].shows(flat.now) == 10_100
  expect flat.pans[id_at(50, 8)].shows(flat.now) == 7200
}

test "blowing dries a puddle at once, and leaves a tile, white salt and the season's water" {
  var flat = slope()
  run_until(edit flat, 1430)
  (pool, shore, tile, salt) = (id_at(49, 7), id_at(50, 7), id_at(60, 7), id_at(70, 7))
  flat.rain_on(tile, 50)

  // The water table stands exactly at the shore's floor when the puddles are blown.
  var later = copy flat
  run_until(edit later, 7200)
  for id in [pool, shore] { later.rain_on(id, 500) }
  for id in [pool, shore, tile] { later.blow_dry(id) }
  expect [pool, shore, tile].map(id => later.pans[id].depth()) == [120, 0, 0]
  expect [pool, shore, tile].map(id => later.pans[id].moment_kept()) == [none, 7200, 6680]

  for id in [tile, salt] { flat.blow_dry(id) }
  expect [tile, salt].map(id => flat.pans[id].moment_kept()) == [1430, none]
}

test "a puddle lasts as long as its depth says, though higher water stands elsewhere" {
  var flat = slope()
  run_until(edit flat, 10_000)
  (shallow, deep) = (id_at(10, 7), id_at(80, 7))
  flat.rain_on(shallow, 101)
  flat.rain_on(deep, 6000)
  run_until(edit flat, 10_020)
  expect (flat.pans[shallow].depth(), flat.pans[deep].depth()) == (1, 5900)

  run_until(edit flat, 11_500)
  expect flat.pans[shallow].shows(flat.now) == 10_021
  expect flat.pans[deep].shows(flat.now) == 11_200
}

test "a downpour overflows its polygon, runs downhill, and settles" {
  var flat = slope()
  flat.rain_on(id_at(50, 30), 6000)
  for _ in 0..40 {
    flat.tick()
    flat.run_off()
  }

  wet = List.filled_by(polygon_count, id => id).filter(id => flat.pans[id].is_wet())
  expect wet.any(id => id % columns < 49)
  expect wet.all(id => id % columns <= 51)
  expect not flat.is_settled()

  run_until(edit flat, 1400)
  expect flat.is_settled()
}

test "each overfull polygon spills into its lowest neighbor alone, whichever way that lies" {
  // These lie far apart on a plateau, in odd and even rows and in two corners.
  var spills: List<(PolygonId, PolygonId)> = [
    (id_at(0, 0), id_at(1, 0)), (id_at(83, 59), id_at(82, 59)),
  ]
  for k in 0..12 {
    from = id_at(5 + k * 6, 20 + k / 6)
    spills.push((from, lattice.neighbors(from)[k % 6]))
  }

  var floors: List<Floor> = List.filled(polygon_count, 5000)
  for (_, to) in spills { floors[to] = 4999 }
  var flat = Flat.new(floors), depths = List.filled(polygon_count, 0)
  for (from, to) in spills {
    flat.rain_on(from, 1000)
    (depths[from], depths[to]) = (900, 100)
  }

  flat.run_off()
  expect flat.pans.map(pan => pan.depth()) == depths
}
