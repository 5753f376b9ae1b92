// The routers' recent reports, and what they show about a district when they're added up.
import ./address { RouterId, WorkerId }
import ./events { District }
import ./layout { Positive, Window }
import ./meter { Report }

pub type Traffic {
  pub readonly routers: Positive,
  pub readonly reports: Map<(Window, RouterId), Report> = Map(),
  steered: Map<Window, Map<WorkerId, Int>> = Map(),  // added up once, since each review needs many
  size_after_sweep: Size = 0,
}
  // No report is taken for another window's, or another router's.
  claim every (window, router), report in @reports {
    report.window == window and report.router == router
  }
  claim every window: Window {
    every worker: WorkerId {
      (@steered.get(window)?.get(worker) else 0) == @reported_steered(worker, window)
    }
  }
  claim every method { @routers == old @routers }

pub fn Traffic.new(routers: Positive) -> Traffic { Traffic { routers } }

pub fn Traffic.add(edit self, report: Report) {
  require 0 <= report.router < @routers, not @reports.has((report.window, report.router))
  claim @reports.get((report.window, report.router)) is some(held) and identical(held, report)
  claim every key, held in @reports {
    identical(held, report) or identical((old @reports).get(key), some(held))
  }

  @reports[(report.window, report.router)] = report
  add_steered(edit @steered.get_or_insert(report.window, Map()), report.steered)
  prove every window: Window {
    every worker: WorkerId {
      @reported_steered(worker, window)
        == (old self).reported_steered(worker, window)
          + if window == report.window { report.steered.get(worker) else 0 } else { 0 }
    }
  } by {
    sum_differs_at(
      range_list(0, @routers),
      report.router,
      router => @reports.get((window, router))?.steered.get(worker) else 0,
      router => (old @reports).get((window, router))?.steered.get(worker) else 0,
    )
  }
}

fn add_steered(edit totals: Map<WorkerId, Int>, steered: Map<WorkerId, Int>) {
  claim every worker: WorkerId {
    (totals.get(worker) else 0) == ((old totals).get(worker) else 0) + (steered.get(worker) else 0)
  }

  for worker, events in steered { totals.get_or_insert(worker, 0) += events }
}

// A sweep visits every report, so it waits until their number has doubled.
pub fn Traffic.forget_before(edit self, window: Window) {
  claim every key, held in @reports { identical((old @reports).get(key), some(held)) }
  claim every key, held in old @reports { held.window < window or @reports.has(key) }

  if @reports.size < 2 * @size_after_sweep { return }
  @reports.retain((_, report) => report.window >= window)
  @steered.retain((held, _) => held >= window)
  @size_after_sweep = @reports.size
}

// What one router reported of the district, which is nothing if its report hasn't come.
pub spec fn Traffic.reported(self, district: District, window: Window, router: RouterId) -> Int {
  report = @reports.get((window, router)) else return 0
  report.watched.get(district) else report.estimates.get(district) else 0
}

pub spec fn Traffic.reported_total(self, district: District, window: Window) -> Int {
  range_list(0, @routers).sum(router => @reported(district, window, router))
}

// The district had at least this many events in the window, going by the reports that have come.
pub fn Traffic.at_least(self, district: District, window: Window) -> Int {
  claim result == @reported_total(district, window)

  var total = 0
  for router in 0..@routers {
    if @reports.get((window, router)) is some(report) { total += report.at_least(district) }
  }

  total
}

pub spec fn Traffic.reported_steered(self, worker: WorkerId, window: Window) -> Int {
  range_list(0, @routers).sum(router => @reports.get((window, router))?.steered.get(worker) else 0)
}

// At least this many events were steered to the worker in the window.
pub fn Traffic.steered_to(self, worker: WorkerId, window: Window) -> Int {
  claim result == @reported_steered(worker, window)

  @steered.get(window)?.get(worker) else 0
}

pub spec fn Traffic.shows_silent(self, worker: WorkerId, window: Window) -> Bool {
  any router in 0..@routers {
    @reports.get((window, router)) is some(report) and report.silent.has(worker)
  }
}

// The workers that any router found silent at the window's end.
pub fn Traffic.silent(self, window: Window) -> Set<WorkerId> {
  claim every worker: WorkerId { result.has(worker) == @shows_silent(worker, window) }

  var found = Set<WorkerId>()
  for router in 0..@routers {
    if @reports.get((window, router)) is some(report) { found.extend(report.silent) }
  }

  found
}

pub spec fn Traffic.exact_count(
  self,
  district: District,
  window: Window,
  router: RouterId,
) -> Int? {
  report = @reports.get((window, router)) else return none
  report.watched.get(district)
}

// Every router counted the district for the whole window, and together they saw under `low` events.
pub spec fn Traffic.shows_quiet(self, district: District, window: Window, low: Int) -> Bool {
  (every router in 0..@routers { @exact_count(district, window, router) is not none })
    and range_list(0, @routers).sum(router => @exact_count(district, window, router) else 0) < low
}

// A missing count is never taken for a zero, since its router may be in the middle of a rush.
pub fn Traffic.is_quiet(self, district: District, window: Window, low: Int) -> Bool {
  claim result == @shows_quiet(district, window, low)

  var total = 0
  for router in 0..@routers {
    invariant every earlier in 0..router { @exact_count(district, window, earlier) is not none }
    invariant total
      == range_list(0, router).sum(earlier => @exact_count(district, window, earlier) else 0)

    prove @exact_count(district, window, router)
      == @reports.get((window, router))?.watched.get(district)
    report = @reports.get((window, router)) else return false
    count = report.watched.get(district) else return false
    total += count
  }

  total < low
}
