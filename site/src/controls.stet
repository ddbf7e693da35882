// The bars along the bottom. The flat's tells the time and changes its pace, and the album's turns
// the leaves.
import icons { Icon }
import ./browsing
import ./calendar { Season }
import ./leaf { Leaf }
import ./pace { Pace }
import ./shelf
import ./souvenir
import ./stage

table title(season: Season) -> Str {
  :rains  => "The rains"
  :mirror => "The mirror"
  :drying => "The dry season"
  :mosaic => "The mosaic"
}

pub view Controls() {
  live now = stage.world.flat.now
  live percent_of_year = F64(@now % calendar.ticks_per_year * 100) / F64(calendar.ticks_per_year)

  <section class="controls" aria-label="Time">
    <div class="date">
      <h2>
        if @now < calendar.rains_start { "White salt" } else { {title(calendar.season(@now))} }
      </h2>
      <p>{calendar.date(@now)}</p>
    </div>
    <PaceButton pace={:paused} icon={icons.pause} label="Pause" keys="P"/>
    <PaceButton pace={:hurried} icon={icons.fast_forward} label="Hurry" keys="H"/>
    <PaceButton pace={:to_dusk} icon={icons.sunset} label="To dusk" keys="D"/>
    <BarButton icon={icons.bookmark_plus} label="Keep" keys="K" on.click={stage.keep()}/>
    <BarButton icon={icons.book_open} label="Album" keys="A" on.click={browsing.open()}/>
    <div class="year" style.width="{@percent_of_year}%"></div>
  </section>
}

pub view AlbumControls(leaf: Leaf, has_gpu: Bool) {
  live count = shelf.album.entries.size

  <section class="controls" aria-label="The album">
    <div class="date" aria-live="polite">
      <h2>{leaf.title()}</h2>
      <p>"{browsing.place + 1} of {@count}"</p>
    </div>
    // A button that's really disabled would drop the keyboard's focus at either end.
    <BarButton
      icon={icons.chevron_left}
      label="Previous"
      keys="["
      aria-disabled={browsing.place == 0}
      on.click={browsing.turn(-1)}
    />
    <BarButton
      icon={icons.chevron_right}
      label="Next"
      keys="]"
      aria-disabled={browsing.place == @count - 1}
      on.click={browsing.turn(1)}
    />
    <BarButton
      icon={icons.download}
      label="Save picture"
      disabled={not has_gpu}
      on.click={souvenir.save(leaf)}
    />
    <BarButton icon={icons.trash_2} label="Remove" on.click={browsing.ask_to_remove()}/>
    <BarButton icon={icons.x} label="Back" keys="A" on.click={browsing.close()}/>
  </section>
}

view PaceButton(pace: Pace, icon: icons.Drawing, label: Str, keys: Str) {
  <BarButton
    icon={icon}
    label={label}
    keys={keys}
    aria-pressed={stage.pace == pace}
    on.click={stage.toggle(pace)}
  />
}

view BarButton(icon: icons.Drawing, label: Str, keys: Str? = none, ...button) {
  <button class="ghost" aria-label={label} data-tip={label} data-tip-keys={keys} ...>
    <Icon name={icon}/><span>{label}</span>
  </button>
}
