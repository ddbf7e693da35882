// The year on the salt flat: its seasons, its clock, and how high the water stands. All of it
// follows from the moment alone, so a polygon has only a moment to remember.

pub const ticks_per_second = 20
pub const ticks_per_year = 600 * ticks_per_second
pub const minutes_per_day = 24 * 60

// The ticks that have passed since the world began.
pub type Tick = Int where it >= 0

pub type Season = rains | mirror | drying | mosaic

// These count from the start of each year.
pub const rains_start = 3 * ticks_per_second
pub const mirror_start = 140 * ticks_per_second
pub const ridges_shift = 215 * ticks_per_second
pub const drying_start = 230 * ticks_per_second
pub const mosaic_start = 490 * ticks_per_second

// Heights are in hundredths of a millimeter above the lowest ground.
pub const flood_level = 12_000
pub type Level = Int where 0 <= it <= flood_level

// The first year is 1.
pub fn year(tick: Tick) -> Int { tick / ticks_per_year + 1 }

// The year whose ridges the flat has. It takes the next year's under each flood.
pub fn ridges_year(tick: Tick) -> Int {
  year(tick) + (if tick % ticks_per_year < ridges_shift { 0 } else { 1 })
}

pub fn seconds_since(tick: Tick, time: F64) -> F32 {
  F32((time - F64(tick)) / F64(ticks_per_second))
}

pub fn season(tick: Tick) -> Season {
  in_year = tick % ticks_per_year
  if in_year < rains_start or in_year >= mosaic_start { return :mosaic }
  if in_year < mirror_start { return :rains }
  if in_year < drying_start { :mirror } else { :drying }
}

// The crust is porous, so the season's rain sinks into one body of brine, which rises through the
// salt and has the same level everywhere.
pub fn water_table(tick: Tick) -> Level {
  claim if season(tick) == :mirror { result == flood_level }
  claim if season(tick) == :mosaic { result == 0 }

  in_year = tick % ticks_per_year
  match season(tick) {
    :rains => flood_level * (in_year - rains_start) / (mirror_start - rains_start)
    :mirror => flood_level
    :drying => flood_level * (mosaic_start - in_year) / (mosaic_start - drying_start)
    :mosaic => 0
  }
}

// In every year, it rises at each tick of the rains and falls at each tick of the drying. It never
// moves by more than a twentieth of a millimeter at once, even as one season turns into the next.
pub proof fn follows_the_seasons(tick: Tick, next: Tick) {
  require next == tick + 1
  claim (water_table(next) > water_table(tick)) == (season(tick) == :rains)
  claim (water_table(next) < water_table(tick)) == (season(tick) == :drying)
  claim (water_table(next) - water_table(tick)).abs() <= 5
}

// At this second of the year, the clock has counted this many minutes from the year's first
// midnight.
data Mark { second: Int, minutes: Int }

fn mark(second: Int, day: Int, hour: Int, minute: Int = 0) -> Mark {
  Mark { second, minutes: day * minutes_per_day + hour * 60 + minute }
}

// The clock doesn't run evenly. The day of the rains is long, and every twilight lingers, so that
// dusk and dawn get as much of the mosaic as noon does.
const marks: List<Mark> = [
  mark(0, 0, 8),
  mark(130, 0, 14),
  mark(160, 0, 17),
  mark(205, 0, 19, minute: 30),
  mark(235, 1, 4, minute: 30),
  mark(255, 1, 7),
  mark(292, 1, 17),
  mark(322, 1, 19, minute: 30),
  mark(344, 2, 4, minute: 30),
  mark(365, 2, 7),
  mark(402, 2, 17),
  mark(432, 2, 19, minute: 30),
  mark(454, 3, 4, minute: 30),
  mark(475, 3, 7),
  mark(525, 3, 17),
  mark(555, 3, 19, minute: 30),
  mark(572, 4, 4, minute: 30),
  mark(592, 4, 7),
  mark(600, 4, 8),
]

// The time of day in hours, from 0.0 up to 24.0. It takes a fraction of a tick so that the sky can
// move between ticks.
pub fn hour(ticks: F64) -> F64 {
  second = ticks % F64(ticks_per_year) / F64(ticks_per_second)
  next = marks.partition_point(passed => F64(passed.second) <= second)
  (from, to) = (marks[next - 1], marks[next])
  share = (second - F64(from.second)) / F64(to.second - from.second)
  (F64(from.minutes) + share * F64(to.minutes - from.minutes)) / 60.0 % 24.0
}

// The time of day as a clock shows it, such as "18:05".
pub fn clock(tick: Tick) -> Text {
  minutes = (hour(F64(tick)) * 60.0).round().to_int_clamped(0, minutes_per_day) % minutes_per_day
  "{(minutes / 60).zero_pad(2)}:{(minutes % 60).zero_pad(2)}"
}

// As the bar reads, such as "Year 1 · 18:05".
pub fn date(tick: Tick) -> Text { "Year {year(tick)} · {clock(tick)}" }
