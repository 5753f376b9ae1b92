// When a district is spread, over which workers, and when it's folded back.
import ./address { WorkerId }
import ./events { District, Millis }
import ./layout { Layout, Positive, Window }
import ./traffic { Traffic }

// The thresholds are a district's events in one window.
pub data Policy {
  high: Positive,
  low: Positive,
  cooldown: Positive,  // how long traffic has to stay below `low`, in milliseconds
  helpers: Size,
  counters: Positive,          // the size of each router's summary
  capacity: Positive? = none,  // the events that one worker should take in a window
  timeout: Positive? = none,   // how long a router waits for a worker, in milliseconds
} where low <= high

pub fn Policy.quiet_windows(self, layout: Layout) -> Int {
  claim (result - 1) * layout.window_length < @cooldown <= result * layout.window_length

  @cooldown.ceil_div(layout.window_length)
}

// Whether the district was quiet for the whole cooldown, up to the end of the window `last`, and
// no report shows that it has picked up again since.
//
// `holdup` is the window that last stood in the way. It usually still does, so looking there first
// saves going through the whole cooldown at each report. It has no effect on the answer.
pub fn Policy.has_cooled(
  self,
  layout: Layout,
  traffic: Traffic,
  district: District,
  last: Window,
  now: Millis,
  edit holdup: Window,
) -> Bool {
  claim result
    == (@shows_cooldown(layout, traffic, district, last)
      and not @shows_new_traffic(layout, traffic, district, last, now))

  first = last + 1 - @quiet_windows(layout)
  if first <= holdup <= last and not traffic.is_quiet(district, holdup, @low) { return false }
  for window in reverse first..last + 1 {
    if not traffic.is_quiet(district, window, @low) {
      holdup = window
      return false
    }
  }

  every window in last + 1..layout.window_at(now) { traffic.at_least(district, window) < @low }
}

// Every window that overlaps the cooldown, counting back from the end of `last`, is shown quiet.
pub spec fn Policy.shows_cooldown(
  self,
  layout: Layout,
  traffic: Traffic,
  district: District,
  last: Window,
) -> Bool {
  every window: Window {
    if window <= last and (last - window) * layout.window_length < @cooldown {
      traffic.shows_quiet(district, window, @low)
    }
  }
}

// A window that has ended since `last` is already reported to have reached the lower threshold.
pub spec fn Policy.shows_new_traffic(
  self,
  layout: Layout,
  traffic: Traffic,
  district: District,
  last: Window,
  now: Millis,
) -> Bool {
  any window in last + 1..now / layout.window_length {
    traffic.reported_total(district, window) >= @low
  }
}

// How many workers a district needs, counting its home, for a window in which it had this many
// events, and `steered` events of all districts together went to its workers.
pub spec fn Policy.workers_needed(self, events: Int, steered: Int) -> Int {
  if events < @high or @helpers == 0 { return 0 }
  capacity = @capacity else return 1 + @helpers
  max(1 + @helpers, max(events, steered).ceil_div(capacity))
}

// All districts' events that were reported as steered to the home and these helpers.
pub spec fn combined_steered(
  home: WorkerId,
  helpers: [WorkerId],
  traffic: Traffic,
  window: Window,
) -> Int {
  traffic.reported_steered(home, window)
    + helpers.sum(worker => traffic.reported_steered(worker, window))
}

// How many of a district's home and helpers count toward its need in the window.
pub spec fn working(home: WorkerId, helpers: [WorkerId], traffic: Traffic, window: Window) -> Int {
  ([home] + helpers).count(worker => not traffic.shows_silent(worker, window))
}

// The worker isn't serving the district already, or reported silent.
pub spec fn is_free(
  worker: WorkerId,
  home: WorkerId,
  helpers: [WorkerId],
  traffic: Traffic,
  window: Window,
) -> Bool {
  worker != home and not helpers.has(worker) and not traffic.shows_silent(worker, window)
}

// The chosen workers are free, and are just the shortfall, or else all of those that are free.
pub spec fn Policy.fills_shortfall(
  self,
  layout: Layout,
  traffic: Traffic,
  district: District,
  window: Window,
  helpers: [WorkerId],
  earlier_helpers: [WorkerId],
  chosen: [WorkerId],
) -> Bool {
  home = layout.home(district)
  steered = combined_steered(home, earlier_helpers, traffic, window)
  shortfall = @workers_needed(traffic.reported_total(district, window), steered)
    - working(home, helpers, traffic, window)
  chosen.size <= max(shortfall, 0)
    and (every worker in chosen {
      0 <= worker < layout.workers and is_free(worker, home, helpers, traffic, window)
    })
    and (chosen.size >= shortfall or every worker in 0..layout.workers {
      if is_free(worker, home, helpers, traffic, window) { chosen.has(worker) }
    })
}

// Otherwise a rush's first helpers are all that it will ever need, or all that there are.
pub fn Policy.can_outgrow_helpers(self) -> Bool { @capacity is not none or @timeout is not none }

// The helpers to add to those that a district has, so as to meet its need in the window. A
// worker that's reported silent doesn't count toward that, and isn't chosen.
//
// Only the events of its home and `earlier_helpers`, which were recruited for earlier windows, add
// to that need. Otherwise recruiting one busy worker would call for the next.
//
// It takes the window's least busy workers. Ties go to those that follow the district's
// home, so that districts with different homes don't all choose the same idle workers.
pub fn Policy.choose_helpers(
  self,
  layout: Layout,
  traffic: Traffic,
  district: District,
  window: Window,
  helpers: [WorkerId],
  earlier_helpers: [WorkerId],
) -> List<WorkerId> {
  claim @fills_shortfall(layout, traffic, district, window, helpers, earlier_helpers, result)

  events = traffic.at_least(district, window)
  if events < @high or @helpers == 0 { return [] }
  home = layout.home(district)
  var needed = 1 + @helpers
  if @capacity is some(capacity) {
    steered = traffic.steered_to(home, window)
      + earlier_helpers.sum(worker => traffic.steered_to(worker, window))
    prove steered == combined_steered(home, earlier_helpers, traffic, window)
    needed = max(needed, max(events, steered).ceil_div(capacity))
  }

  serving = [home] + helpers
  silent = traffic.silent(window)
  shortfall = needed - serving.count(worker => not silent.has(worker))
  if shortfall <= 0 { return [] }
  others = List.filled_by(layout.workers - 1, step => (home + 1 + step) % layout.workers)
  prove every worker in 0..layout.workers { worker == home or others.has(worker) } by {
    step = if worker > home { worker - home - 1 } else { worker + layout.workers - home - 1 }
    prove worker == home or others[step] == worker
  }

  ruled_out = silent.union(Set.of(serving))
  free = others.filter(worker => not ruled_out.has(worker))
  prove every worker in 0..layout.workers {
    if is_free(worker, home, helpers, traffic, window) { free.has(worker) }
  }

  least_busy(free, shortfall, traffic, window)
}

// That many of the workers, or all if there are fewer. Ties go to the earlier ones.
fn least_busy(workers: [WorkerId], count: Int, traffic: Traffic, window: Window) -> List<WorkerId> {
  proved require count >= 0
  claim result.size == min(count, workers.size)
  claim every worker in result { workers.has(worker) }
  claim if count >= workers.size {
    every worker in workers { result.has(worker) }
  }

  workers.sorted_by(worker => traffic.steered_to(worker, window)).first_items(count).sorted()
}
