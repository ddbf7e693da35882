// The bar along the bottom, which tells the time, changes its pace, and keeps leaves.
import icons { Icon }
import ./calendar { Season }
import ./pace { Pace }
import ./stage

table title(season: Season) -> Str {
  :rains  => "The rains"
  :mirror => "The mirror"
  :drying => "The dry season"
  :mosaic => "The mosaic"
}

pub view Controls() {
  live now = stage.world.flat.now
  live percent_of_year = F64(@now % calendar.ticks_per_year * 100) / F64(calendar.ticks_per_year)

  <section class="controls" aria-label="Time">
    <div class="date">
      <h2>
        if @now < calendar.rains_start { "White salt" } else { {title(calendar.season(@now))} }
      </h2>
      <p>{calendar.date(@now)}</p>
    </div>
    <PaceButton pace={:paused} icon={icons.pause} label="Pause" keys="P"/>
    <PaceButton pace={:hurried} icon={icons.fast_forward} label="Hurry" keys="H"/>
    <PaceButton pace={:to_dusk} icon={icons.sunset} label="To dusk" keys="D"/>
    <BarButton icon={icons.bookmark_plus} label="Keep" keys="K" on.click={stage.keep()}/>
    <div class="year" style.width="{@percent_of_year}%"></div>
  </section>
}

view PaceButton(pace: Pace, icon: icons.Drawing, label: Str, keys: Str) {
  <BarButton
    icon={icon}
    label={label}
    keys={keys}
    aria-pressed={stage.pace == pace}
    on.click={stage.toggle(pace)}
  />
}

view BarButton(icon: icons.Drawing, label: Str, keys: Str? = none, ...button) {
  <button class="ghost" aria-label={label} data-tip={label} data-tip-keys={keys} ...>
    <Icon name={icon}/><span>{label}</span>
  </button>
}
