test "the sky moves as finely in a late year as in the first" {
  // The clock and the wind both come round after 25 years.
  later = F64(each(25, 1_000_000) * calendar.ticks_per_year)
  for tick in 0..calendar.ticks_per_year by 7 {
    (early, late) = (Sky.at(F64(tick) + 0.25), Sky.at(F64(tick) + 0.25 + later))
    expect (late.hour, late.phase, late.drift) == (early.hour, early.phase, early.drift)
    expect (late.cloudiness - early.cloudiness).abs() < 1e-5
    expect (late.rainbow - early.rainbow).abs() < 1e-5
  }
}
