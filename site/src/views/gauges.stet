// The figures that describe the bread.
import ../game
import ../rules/patch { Gauge }
import ../rules/slap { Band, band_of }

pub view Meter(label: Str, percent: Int) {
  <div class="meter">
    <span>{label}</span>
    <div class="track"><div style.width="{percent}%"></div></div>
    <b>"{percent}%"</b>
  </div>
}

// Each band begins where it does on the scale, and a needle passes along them.
pub view ForceMeter() {
  live force = game.report.force

  <div class="meter force">
    <span>"Force"</span>
    <div class="bands">
      for band in Band.all {
        <span
          class="band-{band.name}"
          style.left="{band.least}%"
          aria-current={band == band_of(@force)}
        >
          {band.label}
        </span>
      }
      <i style.left="{@force}%"></i>
    </div>
    <b>{@force}</b>
  </div>
}

table gauge_label(gauge: Gauge) -> Str {
  :thin  => "Under 2 mm chars"
  :right => "2 to 6 mm blisters"
  :thick => "Over 6 mm cooks slowly"
}

pub view Thickness() {
  live percents = game.report.gauge_percents

  <section class="thickness" aria-label="Thickness">
    <div class="track">
      for gauge in Gauge.all {
        <div class="gauge-{gauge.name}" style.width="{@percents.at(gauge)}%"></div>
      }
    </div>
    <dl>
      for gauge in Gauge.all {
        <dt><i class="gauge-{gauge.name}"></i>{gauge_label(gauge)}</dt>
        <dd>"{@percents.at(gauge)}%"</dd>
      }
    </dl>
    <label>
      <input
        type="checkbox"
        role="switch"
        checked={game.shows_map}
        on.change={game.show_map(checked)}
      />
      "Show thickness on the naan"
    </label>
  </section>
}

pub view Doneness() {
  live tasting = game.report.tasting

  <dl class="doneness">
    <div><dt>"Blistered"</dt><dd>"{@tasting.blistered}%"</dd></div>
    <div><dt>"Doughy"</dt><dd>"{@tasting.doughy}%"</dd></div>
    <div><dt>"Charred"</dt><dd>"{@tasting.charred}%"</dd></div>
  </dl>
}
