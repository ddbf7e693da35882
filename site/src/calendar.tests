fn at(second: Size) -> Tick { second * ticks_per_second }

test "the seasons come in order, and again the next year" {
  seconds = [0, 3, 139, 140, 229, 230, 489, 490, 603]
  expect seconds.map(second => season(at(second)))
    == [:mosaic, :rains, :rains, :mirror, :mirror, :drying, :drying, :mosaic, :rains]
  expect (year(at(599)), year(at(600))) == (1, 2)
}

test "the water rises all through the rains, and falls all through the drying" {
  for tick in 0..ticks_per_year {
    change = water_table(tick + 1) - water_table(tick)
    expect (change > 0) == (season(tick) == :rains)
    expect (change < 0) == (season(tick) == :drying)
  }
}

test "the clock never jumps or runs backward, even at the new year" {
  for tick in 0..=ticks_per_year {
    hours = (hour(F64(tick + 1)) - hour(F64(tick)) + 24.0) % 24.0
    expect 0.0 < hours < 0.03
  }
}

expect clock(0) == "08:00"
expect clock(at(178)) == "18:00"
expect clock(at(220)) == "00:00"
expect clock(at(600 * 1_000_000 + 205)) == "19:30"
