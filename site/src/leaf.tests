import shading { vec2 }
import ./pace { Pace }
import ./patch { Patch }
import ./world { World }

test "a leaf has its instant's ridges, tiles, water and white salt, on both sides of the shift" {
  set_time_limit(2m)
  var world = World()
  for tick in [20, 500, 4299, 4300, 8060, 13_000, 16_299, 16_300] {
    while world.flat.now < tick { world.advance(0.05) }
    leaf = world.leaf(:keep)
    expect leaf.crust() == world.crust
    for id, pan in world.flat.pans {
      wanted: Tile = match pan.dried_at {
        _ if pan.surface > pan.floor => :under_water(tick)
        some(dried_at) => :dried(dried_at)
        none => :white
      }

      expect leaf.tiles[id] == wanted
    }
  }
}

test "a year's leaf is of the instant that the year turned, at any pace, puddles and all" {
  set_time_limit(2m)
  var start = World()
  start.advance(597.0)
  start.call_shower(Patch { at: vec2(40, 24), radius: 3 })
  expect start.last_year is none

  var stepped = copy start
  while stepped.flat.now < 12_000 { stepped.advance(0.05) }
  wanted = stepped.leaf(:years_end)
  expect wanted.title() == "Year 1" and wanted.tiles.has(:under_water(12_000))
  for chosen in [Pace.natural, :hurried, :to_dusk] {
    var world = copy start, pace = copy chosen
    while world.flat.now < 12_100 { pace.run(edit world, 0.23) }
    expect world.last_year == wanted
  }
}

test "leaves look alike only if they have the same ridges and tiles, whatever their instants" {
  set_time_limit(2m)
  var world = World()
  world.advance(502.0)
  noon = world.leaf(:keep)
  expect (noon.title(), noon.picture_name()) == ("Year 1 · 12:24", "salt-year-1-1224.png")
  world.advance(98.0)
  expect world.leaf(:years_end).looks_like(noon)
  expect world.leaf(:years_end).picture_name() == "salt-year-1.png"
  expect not Leaf { ..noon, instant: 16_300 }.looks_like(noon)

  world.advance(4.0)
  expect not world.leaf(:keep).looks_like(noon)
}

// A leaf that's white but for one tile. Those with the same number look alike.
pub fn numbered(number: Size, occasion: Occasion) -> Leaf {
  var tiles = List.filled(polygon_count, Tile.white)
  tiles[0] = :dried(number)
  Leaf { instant: ticks_per_year, occasion, tiles }
}
