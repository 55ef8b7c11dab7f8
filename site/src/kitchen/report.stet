// All that the page is told about the kitchen.
import ./kitchen { Kitchen }

pub data Report { tightness_percent: Int, gauge_percents: List<Int> }

pub fn Report.on(kitchen: Kitchen) -> Report {
  dough = kitchen.naan.dough
  Report { tightness_percent: dough.tightness / 10, gauge_percents: dough.gauge_percents() }
}

pub const first_report = Report.on(Kitchen())
