import shading { vec2 }
import ./leaf { Occasion, numbered }
import ./world { World }

const noon = Moment.from_seconds(1_800_000_000)

// Each leaf's number, and whether it was kept by hand.
fn Album.summary(self) -> List<(Int, Bool)> {
  @entries.map(entry => (entry.leaf.tiles[0].moment() else panic("white"), entry.is_kept_by_hand))
}

test "after a Keep and 25 years, the album has that leaf and the years from 3 on" {
  set_time_limit(6m)
  var world = World(), album = Album()
  world.advance(502.0)
  expect album.offer(world.leaf(:keep), "kept", noon) is :added(_)
  for year in 1..=25 {
    world.advance(600.0)
    _ = album.offer(world.last_year else panic("a year has ended"), "{year}", noon)
  }

  titles = album.entries.map(entry => entry.leaf.title())
  expect titles == ["Year 1 · 12:24"] + List.filled_by(23, k => "Year {k + 3}")
}

test "an album of 24 that were kept by hand takes nothing until one is removed" {
  var album = Album()
  for k in 0..24 { _ = album.offer(numbered(k, :keep), "{k}", noon) }
  before = album.summary()
  for occasion in Occasion.all {
    expect album.offer(numbered(24, occasion), "24", noon) is :full
  }

  expect album.offer(numbered(3, :keep), "24", noon) is :already(_)
  expect album.summary() == before

  album.remove("7")
  expect album.offer(numbered(24, :keep), "24", noon) is :added(_)
}

type Number = Int where 0 <= it < 30
type Step = offer(Number, Occasion, seconds_on_clock: i8) | remove(Number)

test "the album agrees with a plain list, whatever the viewer's clock does" (
  by_hand: Number,
  steps: List<Step>,
) {
  set_time_limit(2m)
  var album = Album(), model = List<(Int, Bool)>()
  filling = List.filled_by(22, k => Step.offer(k, if k < by_hand { :keep } else { :years_end }, 0))
  for count, step in filling + steps {
    match step {
      :offer(number, occasion, seconds) => {
        _ = album.offer(numbered(number, occasion), "{count}", noon + 1s * Int(seconds))
        if model.find_where(leaf => leaf.0 == number) is some(k) {
          model[k].1 = model[k].1 or occasion == :keep
        } else if model.count(leaf => leaf.1) < 24 {
          model.push((number, occasion == :keep))
          if model.size > 24 {
            _ = model.remove(model.find_where(leaf => not leaf.1) else break)
          }
        }
      }
      :remove(k) => {
        gone = album.entries.get(k) else continue
        album.remove(gone.id)
        _ = model.remove(k)
        expect album.nearest(gone) == album.entries.get(min(k, model.size - 1))
      }
    }

    expect album.summary() == model
    for k, entry in album.entries { expect album.place_of(entry) == k }
  }
}

fn entry(number: Size, occasion: Occasion) -> Entry {
  leaf = numbered(number, occasion)
  Entry { id: "{number}", added_at: noon + 1s * number, is_kept_by_hand: occasion == :keep, leaf }
}

test "a leaf that made room for an unstored one stays away, unless another tab keeps it by hand" {
  var stored = List.filled_by(24, k => entry(k, if k == 0 { :years_end } else { :keep }))
  var album = Album()
  album.take_in([], stored)
  expect album.offer(numbered(24, :keep), "unstored", noon) is :added(_)
  album.take_in(stored, stored)
  expect album.summary() == List.filled_by(24, k => (k + 1, true))
  expect album.displaced(stored) == [stored[0]]

  // Neither tab's leaf may be lost, so this one has 25 for the rest of its visit.
  before = copy stored
  stored[0].is_kept_by_hand = true
  album.take_in(before, stored)
  expect album.summary() == List.filled_by(25, k => (k, true))
  expect album.offer(numbered(25, :keep), "more", noon) is :full
}

// A stored leaf names only its instant, so a change to a year's ridges would redraw old albums.
test "a leaf that was stored by the first album has the same tiles and ridges" {
  tiles = `{"dried":6080},{"under_water":13000}` + `,"white"`.repeat(5038)
  text = `{"id":"a","added_at":"2027-01-08T12:00:00.000Z","is_kept_by_hand":true,`
    + `"leaf":{"instant":13000,"occasion":"keep","tiles":[`
    + tiles
    + `]}}`
  leaf = json.decode<Entry>(text).leaf
  expect leaf.title() == "Year 2 · 10:18"
  expect leaf.tiles[..3] == [:dried(6080), :under_water(13_000), :white]
  expect (leaf.crust().sites[2500] - vec2(62.894, 23.607)).length() < 0.001
}
