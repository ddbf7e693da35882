// A leaf of the album: the whole flat at one instant.
import json { Json }
import ./calendar { Tick, ticks_per_year }
import ./crust { Crust }
import ./flat { Flat }
import ./lattice { polygon_count }
import ./pan { Pan }

// What one polygon held. `under_water` has the leaf's own instant.
pub type Tile = white | dried(Tick) | under_water(Tick)

pub fn Tile.of(pan: Pan, now: Tick) -> Tile {
  claim result.moment() == pan.shows(now)
  claim (result is :under_water(_)) == pan.is_wet()

  if pan.is_wet() { return :under_water(now) }
  if pan.moment_kept() is some(tick) { :dried(tick) } else { :white }
}

// The moment whose sky it shows.
pub fn Tile.moment(self) -> Tick? {
  match self {
    :white => none
    :dried(tick) | :under_water(tick) => tick
  }
}

pub type Occasion = keep | years_end

// The world can't count beyond this, so only a damaged leaf has a later one.
const last_instant = 1 << 53

// The ridges follow from the instant, so a leaf doesn't need a copy of them.
pub type Leaf {
  pub readonly instant: Tick,
  pub readonly occasion: Occasion,
  pub readonly tiles: List<Tile>,
} where tiles.size == polygon_count and instant <= last_instant

pub Leaf is Json

pub fn Leaf.of(flat: Flat, occasion: Occasion) -> Leaf {
  claim result.holds(flat) and result.occasion == occasion

  Leaf { instant: flat.now, occasion, tiles: flat.pans.map(pan => Tile.of(pan, flat.now)) }
}

// Every tile has the moment that its polygon showed, and tells whether that was under water.
pub spec fn Leaf.holds(self, flat: Flat) -> Bool {
  @instant == flat.now and every id, pan in flat.pans {
    @tiles[id].moment() == pan.shows(flat.now) and (@tiles[id] is :under_water(_)) == pan.is_wet()
  }
}

pub fn Leaf.crust(self) -> Crust { Crust.of_year(calendar.ridges_year(@instant)) }

pub fn Leaf.looks_like(self, other: Leaf) -> Bool {
  calendar.ridges_year(@instant) == calendar.ridges_year(other.instant) and @tiles == other.tiles
}

pub fn Leaf.title(self) -> Text {
  match @occasion {
    :keep => calendar.date(@instant)
    :years_end => "Year {@instant / ticks_per_year}"
  }
}

// Such as "salt-year-1.png", or "salt-year-1-1224.png".
pub fn Leaf.picture_name(self) -> Text {
  match @occasion {
    :keep => "salt-year-{calendar.year(@instant)}-{calendar.clock(@instant).replace(":", "")}.png"
    :years_end => "salt-year-{@instant / ticks_per_year}.png"
  }
}
