test "water spreads over a tile once, however its depth changes, and the tile lies under it" {
  start = each(0, 1_000_000) * calendar.ticks_per_year
  var pan = Pan { floor: 500, surface: 500, dried_at: start + 40 }
  for ticks in 0..30 {
    now = start + 100 + ticks
    pan = pan.filled_to(600 + ticks % 3, now)
    pane = Pane.new(pan, F64(now))
    expect (pane.spread - min(F32(ticks) / 14, 1)).abs() < 1e-6
    expect pane.depth == F32(100 + ticks % 3)
    expect pane.kept == Sky.at(F64(start + 40)) and not pane.is_bare
  }
}
