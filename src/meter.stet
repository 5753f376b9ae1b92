// What one router measures in one window.
//
// The summary may count too few events. That's safe for spotting a rush, but not for saying that
// one is over, so a district that's spread is watched with an exact counter of its own.
import ./address { RouterId, WorkerId }
import ./events { District }
import ./layout { Window }
import ./summary { Summary }

pub data Report {
  router: RouterId,
  window: Window,
  estimates: Map<District, Int> = Map(),  // These are never too high.
  watched: Map<District, Int> = Map(),    // These are exact, for the whole window.
  loads: Map<WorkerId, Int> = Map(),      // the events that were steered to each worker
}

pub fn Report.districts(self) -> List<District> { @watched.keys() + @estimates.keys() }

pub fn Report.at_least(self, district: District) -> Int {
  @watched.get(district) else @estimates.get(district) else 0
}

pub type Meter {
  pub readonly window: Window,
  summary: Summary,
  watched: Map<District, Int>,
  loads: Map<WorkerId, Int> = Map(),
}

// Only watch districts if the meter will see every event of its window.
pub fn Meter.new(window: Window, counters: Size, watch: [District]) -> Meter {
  Meter { window, summary: Summary(counters), watched: Map.of(watch, district => (district, 0)) }
}

pub fn Meter.count(edit self, district: District, worker: WorkerId) {
  if @watched.has(district) { @watched.increment(district) } else { @summary.add(district) }
  @loads.increment(worker)
}

pub fn Meter.has_news(self) -> Bool { not @watched.is_empty() or not @summary.counts.is_empty() }

pub fn Meter.report(self, router: RouterId) -> Report {
  Report { router, window: @window, estimates: @summary.counts, watched: @watched, loads: @loads }
}
