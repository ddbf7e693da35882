import shading { vec2 }

// Watches until this second, with frames whose lengths go round this list. The last is cut short.
fn watch(edit world: World, second: Int, chosen: Pace, frames: [F64], held: [Shower] = []) {
  var pace = chosen, count = 0
  while world.flat.now < second * 20 {
    seconds_left = F64(second) + 0.025 - world.time() / 20.0
    pace.run(edit world, min(frames[count % frames.size], seconds_left / pace.speed), held: held)
    (pace, count) = (chosen, count + 1)
  }
}

// The first year, with taps on a shore and on the finished mosaic, and then a held shower.
fn showered_year(pace: Pace, frames: [F64]) -> World {
  var world = World()
  for (start, spot) in [(390, vec2(40, 12)), (520, vec2(20, 30))] {
    for second in start..start + 4 {
      watch(edit world, second, pace, frames)
      world.call_shower(spot, 3)
    }
  }

  watch(edit world, 527, pace, frames, held: [Shower { at: vec2(60, 20), radius: 3 }])
  watch(edit world, 600, pace, frames)
  world
}

test "every pace and every length of frame gives the same mosaic, showers and all" {
  set_time_limit(5m)
  wanted = showered_year(:natural, [0.05])
  expect wanted.flat.pans.count(pan => pan.dried_at is some(10_400..=12_000)) > 20

  uneven: List<F64> = [0.0, 0.001, 0.25, 1.0 / 144.0, 0.049, 0.051, 0.1]
  for pace in [Pace.natural, :hurried, :to_dusk] {
    for frames in [uneven, [1.0 / 60.0]] {
      world = showered_year(pace, frames)
      expect world.flat == wanted.flat and world.crust == wanted.crust
    }
  }
}

// Gusts on a shore, on a shower that's still falling, and on the edge of a deep puddle.
fn gusty_year(pace: Pace, frames: [F64]) -> World {
  var world = World()
  for (start, seconds, spot) in [(390, 3, vec2(40, 12)), (510, 1, vec2(20, 30))] {
    watch(edit world, start, pace, frames)
    world.call_shower(spot, 6)
    watch(edit world, start + seconds, pace, frames)
    world.send_gust(spot + vec2(2, 0), 6)
  }

  watch(edit world, 527, pace, frames, held: [Shower { at: vec2(60, 20), radius: 3 }])
  world.send_gust(vec2(62, 20), 3)
  watch(edit world, 600, pace, frames)
  world
}

test "the same showers and gusts give the same mosaic at every pace and length of frame" {
  set_time_limit(5m)
  wanted = gusty_year(:natural, [0.05])
  for second in [393, 511, 527] {
    expect wanted.flat.pans.count(pan => pan.dried_at == second * 20) > 5
  }

  uneven: List<F64> = [0.0, 0.001, 0.25, 1.0 / 144.0, 0.049, 0.051, 0.1]
  for pace in [Pace.natural, :hurried, :to_dusk] {
    for frames in [uneven, [1.0 / 60.0]] { expect gusty_year(pace, frames).flat == wanted.flat }
  }
}

type Frames = List<u8> where it.size <= 6

test "frames of any length add up, and no time is lost between them" (frames_in_ms: Frames) {
  set_time_limit(2m)
  start = World()
  for (chosen, ticks_a_second) in [(Pace.paused, 0.0), (:natural, 20.0), (:hurried, 200.0)] {
    var world = copy start, pace = copy chosen
    for ms in frames_in_ms { pace.run(edit world, F64(ms) / 1000.0) }
    ticks = F64(frames_in_ms.sum(ms => Int(ms))) / 1000.0 * ticks_a_second
    expect (world.time() - ticks).abs() < 1e-6
    expect 0.0 <= world.time() - F64(world.flat.now) <= 1.0
    expect pace == chosen
  }
}

test "a run to dusk stops on its very tick, whatever the frame, and goes on into the next year" {
  set_time_limit(3m)
  frame = each(1.0 / 144.0, 1.0 / 60.0, 0.23)
  var world = World()
  world.advance(0.037)
  for second in [160, 292, 402, 525, 760] {
    var pace = Pace.to_dusk
    while pace == :to_dusk { pace.run(edit world, frame) }
    expect (pace, world.flat.now) == (:natural, second * 20)
  }
}
