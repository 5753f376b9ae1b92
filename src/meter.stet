// What one router measures in one window.
//
// The summary may count too few events. That's safe for spotting a rush, but not for saying that
// one is over, so a district that's spread is watched with an exact counter of its own.
import ./address { RouterId, WorkerId }
import ./events { District, Event }
import ./layout { Layout, Window }
import ./summary { CounterLimit, Summary }

pub data Report {
  router: RouterId,
  window: Window,
  estimates: Map<District, Int> = Map(),  // These are never too high.
  watched: Map<District, Int> = Map(),    // These are exact, for the whole window.
  steered: Map<WorkerId, Int> = Map(),    // the events that were steered to each worker
  silent: List<WorkerId> = [],            // the workers that were silent at the window's end
}

pub fn Report.districts(self) -> List<District> { @watched.keys() + @estimates.keys() }

pub spec fn Report.names(self, district: District) -> Bool {
  @watched.has(district) or @estimates.has(district)
}

pub fn Report.at_least(self, district: District) -> Int {
  @watched.get(district) else @estimates.get(district) else 0
}

// The part of the report that's about these districts.
pub fn Report.about(self, districts: [District]) -> Report {
  claim result.is_part_of(self)
  claim every district: District {
    result.watched.has(district) == (districts.has(district) and @watched.has(district))
      and result.estimates.has(district) == (districts.has(district) and @estimates.has(district))
  }

  Report {
    router: @router,
    window: @window,
    estimates: only(@estimates, districts),
    watched: only(@watched, districts),
    steered: @steered,
    silent: @silent,
  }
}

fn only(counts: Map<District, Int>, districts: [District]) -> Map<District, Int> {
  claim every district: District {
    result.get(district) == if districts.has(district) { counts.get(district) } else { none }
  }

  var kept = Map<District, Int>()
  for district in districts {
    if counts.get(district) is some(count) { kept[district] = count }
  }

  kept
}

// Of each district, it says either what the whole report does, or nothing.
pub spec fn Report.is_part_of(self, whole: Report) -> Bool {
  @router == whole.router
    and @window == whole.window
    and @silent == whole.silent
    and identical(@steered, whole.steered)
    and every district: District {
      (not @watched.has(district) and not @estimates.has(district))
        or (@watched.get(district) == whole.watched.get(district)
          and @estimates.get(district) == whole.estimates.get(district))
    }
}

// Of these events, no estimate counts too many, and each watched count is exact.
pub spec fn Report.is_true_of(self, layout: Layout, events: [Event]) -> Bool {
  every district: District {
    if @watched.get(district) is some(count) {
      count == layout.traffic(events, district, @window)
    } else {
      (@estimates.get(district) else 0) <= layout.traffic(events, district, @window)
    }
  }
}

// The worker that an event was steered to, and the window in which the event happened.
pub data Steering { worker: WorkerId, window: Window }

pub spec fn times_steered(steerings: [Steering], worker: WorkerId, window: Window) -> Int {
  steerings.count(steering => steering.worker == worker and steering.window == window)
}

// It counts no more events for a worker than were really steered to it.
pub spec fn Report.is_true_of_steerings(self, steerings: [Steering]) -> Bool {
  every worker: WorkerId {
    (@steered.get(worker) else 0) <= times_steered(steerings, worker, @window)
  }
}

pub type Meter {
  pub readonly window: Window,
  summary: Summary,
  watched: Map<District, Int>,
  steered: Map<WorkerId, Int> = Map(),
}

pub spec fn Meter.counters(self) -> Int { @summary.counters }
pub spec fn Meter.steered_to(self, worker: WorkerId) -> Int { @steered.get(worker) else 0 }
pub spec fn Meter.watches(self, district: District) -> Bool { @watched.has(district) }

// How many of the district's events the meter was given, though its summary may have dropped some.
pub spec fn Meter.times_given(self, district: District) -> Int {
  @watched.get(district) else @summary.times_given(district)
}

// Only watch districts if the meter will see every event of its window.
pub fn Meter.new(window: Window, counters: CounterLimit, watch: [District]) -> Meter {
  claim result.window == window
  claim every district: District {
    result.times_given(district) == 0 and result.watches(district) == watch.has(district)
  }

  Meter { window, summary: Summary(counters), watched: Map.of(watch, district => (district, 0)) }
}

pub fn Meter.count(edit self, district: District, worker: WorkerId) {
  claim @window == old @window
  claim every other: District {
    @watches(other) == (old self).watches(other)
      and @times_given(other)
        == (old self).times_given(other) + if other == district { 1 } else { 0 }
  }

  if edit @watched.get(district) is some(count) { count += 1 } else { @summary.add(district) }
  @steered.increment(worker)
}

pub fn Meter.has_news(self) -> Bool { not @watched.is_empty() or not @summary.counts.is_empty() }

pub fn Meter.report(self, router: RouterId, silent: List<WorkerId>) -> Report {
  claim result.router == router and result.window == @window and result.silent == silent
  claim every district: District {
    if @watches(district) {
      result.watched.get(district) is some(count) and count == @times_given(district)
    } else {
      not result.watched.has(district)
        and (result.estimates.get(district) else 0) <= @times_given(district)
    }
  }

  Report {
    router,
    window: @window,
    estimates: @summary.counts,
    watched: @watched,
    steered: @steered,
    silent,
  }
}
