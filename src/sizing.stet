// How many helpers a district lacks in one window, and which workers it gets.
import ./address { WorkerId }
import ./events { District }
import ./layout { Layout, Window }
import ./policy { Policy }
import ./rush { Rush }
import ./traffic { Traffic }

// What a lead knows when it sizes a district for a window.
pub data Sizing {
  layout: Layout,
  policy: Policy,
  traffic: read Traffic,
  district: read District,
  window: Window,
  rush: read Rush?,  // the district's, if one is under way
}

// The two counts of a window's events that a capacity has to cover.
pub spec data Demand {
  traffic: Int,  // the district's own
  steered: Int,  // all districts' that went to its home and its earlier helpers
}

pub spec fn Sizing.home(self) -> WorkerId { @layout.home(@district) }

pub spec fn Sizing.helpers(self) -> [WorkerId] {
  if @rush is some(rush) { rush.helpers } else { [] }
}

// Only these helpers' events add to the demand. Otherwise recruiting one busy worker would call
// for the next.
pub spec fn Sizing.earlier_helpers(self) -> [WorkerId] {
  if @rush is some(rush) { rush.earlier_helpers(@window) } else { [] }
}

pub spec fn Sizing.reported_demand(self) -> Demand {
  Demand {
    traffic: @traffic.reported_total(@district, @window),
    steered: @traffic.reported_steered(@home(), @window)
      + @earlier_helpers().sum(worker => @traffic.reported_steered(worker, @window)),
  }
}

// How many workers the district needs, counting its home.
pub spec fn Demand.workers_needed(self, policy: Policy) -> Int {
  if @traffic < policy.high or policy.helpers == 0 { return 0 }
  capacity = policy.capacity else return 1 + policy.helpers
  max(1 + policy.helpers, max(@traffic, @steered).ceil_div(capacity))
}

// How many more it needs than it has. A worker that's reported silent doesn't count.
pub spec fn Sizing.shortfall(self, demand: Demand) -> Int {
  working = ([@home()] + @helpers()).count(worker => not @traffic.shows_silent(worker, @window))
  demand.workers_needed(@policy) - working
}

// The worker isn't serving the district already, or reported silent.
pub spec fn Sizing.is_free(self, worker: WorkerId) -> Bool {
  worker != @home() and not @helpers().has(worker) and not @traffic.shows_silent(worker, @window)
}

// The chosen workers are free, and are just the shortfall, or else all of those that are free.
pub spec fn Sizing.is_met_by(self, chosen: [WorkerId]) -> Bool {
  shortfall = @shortfall(@reported_demand())
  chosen.size <= max(shortfall, 0)
    and (every worker in chosen { 0 <= worker < @layout.workers and @is_free(worker) })
    and (chosen.size >= shortfall or every worker in 0..@layout.workers {
      if @is_free(worker) { chosen.has(worker) }
    })
}

// The helpers to add, which are the window's least busy workers. Ties go to those that follow the
// district's home, so that districts with different homes don't all choose the same idle workers.
pub fn Sizing.choose_helpers(self) -> List<WorkerId> {
  claim @is_met_by(result)

  if @policy.helpers == 0 or @layout.workers == 1 { return [] }
  events = @traffic.at_least(@district, @window)
  if events < @policy.high { return [] }
  home = @layout.home(@district)
  var needed = 1 + @policy.helpers
  if @policy.capacity is some(capacity) {
    needed = max(needed, max(events, @steered_to_its_workers()).ceil_div(capacity))
  }

  var serving: List<WorkerId> = [home]
  if @rush is some(rush) { serving.extend(rush.helpers) }
  prove serving == [@home()] + @helpers()
  silent = @traffic.silent(@window)
  shortfall = needed - serving.count(worker => not silent.has(worker))
  prove shortfall == @shortfall(@reported_demand())
  if shortfall <= 0 { return [] }
  others = workers_after(home, @layout)
  ruled_out = silent.union(Set.of(serving))
  free = others.filter(worker => not ruled_out.has(worker))
  prove every worker in 0..@layout.workers {
    if @is_free(worker) { free.has(worker) }
  }

  @least_busy(free, shortfall)
}

fn Sizing.steered_to_its_workers(self) -> Int {
  claim result == @reported_demand().steered

  to_home = @traffic.steered_to(@layout.home(@district), @window)
  rush = @rush else return to_home
  to_home + rush.list_earlier_helpers(@window).sum(worker => @traffic.steered_to(worker, @window))
}

// Every other worker, going round from the one after the home.
fn workers_after(home: WorkerId, layout: Layout) -> List<WorkerId> {
  proved require 0 <= home < layout.workers
  claim every worker in result { 0 <= worker < layout.workers }
  claim every worker in 0..layout.workers { worker == home or result.has(worker) }

  others = List.filled_by(layout.workers - 1, step => (home + 1 + step) % layout.workers)
  prove every worker in 0..layout.workers { worker == home or others.has(worker) } by {
    step = if worker > home { worker - home - 1 } else { worker + layout.workers - home - 1 }
    prove worker == home or others[step] == worker
  }

  others
}

// That many of the workers, or all if there are fewer. Ties go to the earlier ones.
fn Sizing.least_busy(self, workers: [WorkerId], count: Int) -> List<WorkerId> {
  proved require count >= 0
  claim result.size == min(count, workers.size)
  claim every worker in result { workers.has(worker) }
  claim if count >= workers.size {
    every worker in workers { result.has(worker) }
  }

  workers.sorted_by(worker => @traffic.steered_to(worker, @window)).first_items(count).sorted()
}
