// The baker's word of advice, which follows the state of the bread.
import ../kitchen/report { Report }
import ../kitchen/touches { Tool }
import ../rules/dough { GaugePercents }
import ../rules/verdict

pub fn about(now: Report, tool: Tool) -> Text {
  match now.step {
    :pat => at_bench(now, tool)
    :swing => if now.gauge_percents.thick > 80 {
      "That's heavy dough for a wall. Brave."
    } else {
      "Drag to swing it. Let go to slap it!"
    }
    :bake if now.seconds_to_press > 0 =>
      "Press the edges on! {now.seconds_to_press.with_noun("second", "seconds")} left."
    :bake => in_oven(now)
    :eat => ""
  }
}

fn at_bench(now: Report, tool: Tool) -> Str {
  if now.cloth > 0.0 { return "Shh. It's resting." }
  if now.is_taut and tool == :fingertip { return "It's too taut to take a print." }
  if now.length_cm >= 31 { return "That's as big as the oven can take." }
  if now.tightness_percent >= 75 { return "It's tight, and fighting back. Let it rest." }
  if now.gauge_percents.thick >= 99 { return "Tap the dough to pat it, or give it a pull." }
  if now.gauge_percents.thick >= 8 { return "Keep going, and work out toward the thick edges." }
  if now.tasting.thin >= 30 { return "It's getting too thin to blister." }
  "That's ready. Add some fingerprints, or lift it to the oven."
}

fn in_oven(now: Report) -> Str {
  if now.strain_percent >= 90 { return "There it goes!" }
  if now.strain_percent >= 50 { return "It's losing its grip!" }
  if now.tasting.charred >= 25 { return "It's charring fast." }
  if now.tasting.doughy < 10 { return "It's cooked through. Take it out when you like." }
  if now.tasting.blistered >= 5 { return "Here come the blisters." }
  if now.seconds_baked < 4 {
    "It sags, and then it grips."
  } else {
    "It's heating up, and the thin spots are first."
  }
}

const fresh = report.first_report
const even = Report { ..fresh, gauge_percents: GaugePercents { thin: 0, right: 100, thick: 0 } }
const cooked = Report { ..fresh, step: :bake, tasting: verdict.Tasting { blistered: 90 } }

expect about(even, :hand).starts_with("That's ready.")
expect about(Report { ..fresh, length_cm: 32 }, :hand) == "That's as big as the oven can take."
expect about(cooked, :hand).starts_with("It's cooked through.")
expect about(Report { ..cooked, strain_percent: 55 }, :hand) == "It's losing its grip!"

expect about(Report { ..cooked, strain_percent: 95, seconds_to_press: 1 }, :flour)
  == "Press the edges on! 1 second left."

// Dough is shown as 31 cm a little before it's taut, and still takes prints then.
expect about(Report { ..fresh, length_cm: 31 }, :fingertip) == "That's as big as the oven can take."
expect about(Report { ..fresh, is_taut: true, cloth: 1.0 }, :fingertip) == "Shh. It's resting."
