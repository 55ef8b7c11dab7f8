// All that the page is told about the kitchen.
import ../motion/vector { Vector }
import ../rules/dough { GaugePercents }
import ../rules/slap { Force, Slap }
import ../rules/verdict { Tasting, Verdict }
import ./kitchen { Kitchen }
import ./landing { landing_degrees }

pub table Step | label: Str | way_on: Str {
  pat          | "Pat"      | "Lift it to the oven"
  swing        | "Swing"    | "Slap it on the wall"
  bake         | "Bake"     | "Take it out"
  eat          | "Eat"      | "Bake another"
}

pub data Report {
  step: Step,
  tightness_percent: Int,
  length_cm: Int,
  is_taut: Bool,
  gauge_percents: GaugePercents,
  tasting: Tasting,
  // How far the cloth covers the dough, from 0 to 1.
  cloth: F64 = 0.0,
  // Where the dough hangs from, while it's being swung.
  pinch: Vector? = none,
  // The force that letting go would slap it with, and the wall's heat where it would land.
  force: Force = 0,
  degrees: Int = 0,
  seconds_baked: Int = 0,
  // This is 0 unless a press could stick something.
  seconds_to_press: Int = 0,
  stuck_percent: Int = 0,
  strain_percent: Int = 0,
  verdict: Verdict? = none,
  slap: Slap? = none,
  // Whether a lost bread reached the plate by itself less than a second ago.
  is_in_reading_pause: Bool = false,
}

pub fn Report.on(kitchen: Kitchen) -> Report {
  dough = kitchen.naan.dough
  basics = Report {
    step: :pat,
    tightness_percent: dough.tightness / 10,
    length_cm: (kitchen.naan.sheet.length() / 10.0).round().to_int_clamped(),
    is_taut: kitchen.naan.is_taut(),
    gauge_percents: dough.gauge_percents(),
    tasting: Tasting.of(dough),
  }

  match kitchen.scene {
    :bench(bench) => Report { ..basics, cloth: bench.cloth() }
    :swing(swing) => Report {
      ..basics,
      step: :swing,
      pinch: swing.hand,
      force: swing.force(),
      degrees: landing_degrees(kitchen.naan.sheet, swing.force()),
    }
    :oven(oven) => Report {
      ..basics,
      step: :bake,
      seconds_baked: oven.seconds(),
      seconds_to_press: oven.seconds_to_press(),
      stuck_percent: oven.stuck_percent(),
      strain_percent: oven.strain_percent(kitchen.naan),
    }
    :plate(judged, spot) => Report {
      ..basics,
      step: :eat,
      verdict: judged,
      slap: spot.oven.slap,
      is_in_reading_pause: kitchen.is_in_reading_pause(),
    }
  }
}

pub const first_report = Report.on(Kitchen())
