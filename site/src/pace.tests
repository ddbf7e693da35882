import shading { vec2 }
import ./pan { Pan }

// Watches until this second, with frames whose lengths go round this list. The last is cut short.
fn watch(edit world: World, second: Int, chosen: Pace, frames: [F64], held: [Patch] = []) {
  var pace = chosen, count = 0
  while world.flat.now < second * 20 {
    seconds_left = F64(second) + 0.025 - world.time() / 20.0
    pace.run(edit world, min(frames[count % frames.size], seconds_left / pace.speed), held: held)
    (pace, count) = (chosen, count + 1)
  }
}

// What the viewer does at some second. `hold` ends there, and began with the deed before it.
type Deed = shower(Patch) | gust(Patch) | hold(Patch)

fn first_year(deeds: [(Int, Deed)], pace: Pace, frames: [F64]) -> World {
  var world = World()
  for (second, deed) in deeds {
    held: List<Patch> = if deed is :hold(shower) { [shower] } else { [] }
    watch(edit world, second, pace, frames, held: held)
    match deed {
      :shower(shower) => world.call_shower(shower)
      :gust(gust) => world.send_gust(gust)
      :hold(_) => {}
    }
  }

  watch(edit world, 600, pace, frames)
  world
}

// Expects these deeds to leave one mosaic, whatever the pace and the frames, and returns its pans.
fn the_one_mosaic(deeds: [(Int, Deed)]) -> List<Pan> {
  wanted = first_year(deeds, :natural, [0.05])
  uneven: List<F64> = [0.0, 0.001, 0.25, 1.0 / 144.0, 0.049, 0.051, 0.1]
  for pace in [Pace.natural, :hurried, :to_dusk] {
    for frames in [uneven, [1.0 / 60.0]] {
      world = first_year(deeds, pace, frames)
      expect world.flat == wanted.flat and world.crust == wanted.crust
    }
  }

  wanted.flat.pans
}

test "every pace and every length of frame gives the same mosaic, showers and all" {
  set_time_limit(5m)

  // Taps on a shore and on the finished mosaic, and then a held shower.
  var deeds = List<(Int, Deed)>()
  for (start, at) in [(390, vec2(40, 12)), (520, vec2(20, 30))] {
    for second in start..start + 4 { deeds.push((second, :shower(Patch { at, radius: 3 }))) }
  }

  deeds.push((527, :hold(Patch { at: vec2(60, 20), radius: 3 })))
  expect the_one_mosaic(deeds).count(pan => pan.dried_at is some(10_400..=12_000)) > 20
}

test "the same showers and gusts give the same mosaic at every pace and length of frame" {
  set_time_limit(5m)

  // Gusts on a shore, on a shower that's still falling, and on the edge of a deep puddle.
  pans = the_one_mosaic([
    (390, :shower(Patch { at: vec2(40, 12), radius: 6 })),
    (393, :gust(Patch { at: vec2(42, 12), radius: 6 })),
    (510, :shower(Patch { at: vec2(20, 30), radius: 6 })),
    (511, :gust(Patch { at: vec2(22, 30), radius: 6 })),
    (527, :hold(Patch { at: vec2(60, 20), radius: 3 })),
    (527, :gust(Patch { at: vec2(62, 20), radius: 3 })),
  ])

  for second in [393, 511, 527] { expect pans.count(pan => pan.dried_at == second * 20) > 5 }
}

type Frames = List<u8> where it.size <= 6

test "frames of any length add up, and no time is lost between them" (frames_in_ms: Frames) {
  set_time_limit(2m)
  start = World()
  for (chosen, ticks_a_second) in [(Pace.paused, 0.0), (:natural, 20.0), (:hurried, 200.0)] {
    var world = copy start, pace = copy chosen
    for ms in frames_in_ms { pace.run(edit world, F64(ms) / 1000.0) }
    ticks = F64(frames_in_ms.sum(ms => Int(ms))) / 1000.0 * ticks_a_second
    expect (world.time() - ticks).abs() < 1e-6
    expect 0.0 <= world.time() - F64(world.flat.now) <= 1.0
    expect pace == chosen
  }
}

test "a run to dusk stops on its very tick, whatever the frame, and goes on into the next year" {
  set_time_limit(3m)
  (start, frame) = each((0.0, 0.25), (0.037, 1.0 / 144.0), (0.037, 1.0 / 60.0), (0.037, 0.23))
  var world = World()
  world.advance(start)
  for second in [160, 292, 402, 525, 760] {
    var pace = Pace.to_dusk
    while pace == :to_dusk { pace.run(edit world, frame) }
    expect (pace, world.flat.now) == (:natural, second * 20)
  }
}
