// The few words that lie over the picture: a greeting, a hint, and the moment that a tile holds.
import ./aim
import ./browsing
import ./calendar { Tick, ticks_per_second }
import ./crust
import ./hint
import ./leaf { Leaf }
import ./stage

const greeting_ticks = 20 * ticks_per_second

pub view Captions() {
  live now = stage.world.flat.now
  live kept = aim.of_caption.map(at => stage.world.pan_at(at).moment_kept()) else none

  if @now < greeting_ticks and not stage.has_called_shower {
    <header class="notice">
      <h1>"The Salt Keeps the Sky"</h1>
      <p>"Press or drag to call a shower. Scroll or pinch to look closer."</p>
    </header>
  }
  if hint.is_shown(stage.world.flat) {
    <p class="notice">"A shower on dry salt now will dry under the sunset."</p>
  }
  if @kept is some(tick) { <TileCaption words="Dried" tick={tick}/> }
}

pub view LeafCaption(leaf: Leaf) {
  at = aim.of_caption else return

  match leaf.tiles[crust.polygon_at(browsing.sites, at)] {
    :white => {}
    :dried(tick) => <TileCaption words="Dried" tick={tick}/>
    :under_water(tick) => <TileCaption words="Under water" tick={tick}/>
  }
}

view TileCaption(words: Str, tick: Tick) {
  <p class="notice kept">"{words} at {calendar.clock(tick)}, year {calendar.year(tick)}"</p>
}
