import random

const cluster = Layout { routers: 1, workers: 4, window_length: 100 }
const rules = Policy { high: 10, low: 4, cooldown: 250, helpers: 2, counters: 4 }

// Reports each window's count in the order given, and returns the rushes that came of them.
fn rushes_after(counts: [(Window, Int)], policy: Policy, layout: Layout) -> List<Rush> {
  var lead = Lead(0, layout, policy, 0), now = 0
  for (window, count) in counts {
    now = max(now, (window + 1) * 100)
    lead.traffic.add(Report { router: 0, window, watched: Map.of_pairs([("arena", count)]) })
    _ = lead.review(now, "arena", window)
  }

  lead.timeline.all_rushes()
}

// The windows that decided each rush.
fn decisions(counts: [(Window, Int)], policy: Policy = rules) -> List<(Window, Window?)> {
  rushes_after(counts, policy, cluster)
    .map(rush => (rush.first_recruitment().window, rush.withdrawal?.window))
}

fn in_order(counts: [Int]) -> List<(Window, Window?)> {
  decisions(List.filled_by(counts.size, window => (window, counts[window])))
}

test "a district is spread once, when it reaches the upper threshold" {
  expect in_order([9, 9, 9]).is_empty()
  expect in_order([9, 10, 50]) == [(1, none)]
  expect decisions([(0, 50)], Policy { ..rules, helpers: 0 }).is_empty()
}

test "the cooldown is rounded up to whole windows" {
  expect in_order([10, 3, 3]) == [(0, none)]
  expect in_order([10, 3, 3, 3, 9, 10]) == [(0, 3), (5, none)]
}

test "a window at the lower threshold, or with no report, starts the cooldown again" {
  expect in_order([10, 0, 0, 4, 0, 0, 0]) == [(0, 6)]
  expect decisions([(0, 10), (1, 0), (2, 0), (4, 0), (5, 0), (6, 0)]) == [(0, 6)]
}

test "a late report doesn't fold a district that's busy again" {
  expect decisions([(0, 10), (1, 0), (2, 0), (4, 4), (3, 0)]) == [(0, none)]
}

test "a late report doesn't bring back a rush that's over" {
  expect decisions([(0, 10), (2, 0), (3, 0), (4, 0), (1, 50)]) == [(0, 4)]
}

// How many helpers each of each rush's recruitments took, if ten workers have a capacity of 5.
fn sizes(counts: [(Window, Int)]) -> List<List<Int>> {
  rushes = rushes_after(counts, Policy { ..rules, capacity: 5 }, Layout { ..cluster, workers: 10 })
  rushes.map(rush => rush.recruitments.map(recruitment => recruitment.helpers.size))
}

test "a rush gets the chosen number of helpers, or more if its traffic needs them" {
  expect sizes([(0, 10), (1, 15)]) == [[2]]
  expect sizes([(0, 16), (1, 20), (2, 21), (3, 10), (4, 25)]) == [[3, 1]]
  expect sizes([(0, 10), (1, 1000), (2, 2000)]) == [[2, 7]]
}

test "traffic under the upper threshold gets no helper, however small the capacity" {
  policy = Policy { ..rules, capacity: 1 }
  expect decisions([(0, 9)], policy).is_empty()
}

test "the next rush is sized afresh, even if a report on the last comes late" {
  expect sizes([(0, 30), (2, 0), (3, 0), (4, 0), (5, 10), (1, 50)]) == [[5], [2]]
}

test "a report that a newer one overtook still adds helpers" {
  expect sizes([(1, 10), (0, 20)]) == [[2, 1]]
}

test "a cooldown from before a helper was added doesn't withdraw it, after a restart either" {
  var lead = Lead(0, cluster, Policy { ..rules, cooldown: 100, capacity: 5 }, 0)
  var orders = List<Int>()
  for (window, count) in [(0, 10), (2, 20), (1, 0), (3, 0)] {
    lead.restart()
    lead.traffic.add(Report { router: 0, window, watched: Map.of_pairs([("arena", count)]) })
    orders.push(lead.review(400, "arena", window).size)
  }

  // The first and the last each have a message for the router too.
  expect orders == [3, 1, 0, 4]
}

test "each router's report on a window adds what the total now needs" {
  var lead =
    Lead(0, Layout { ..cluster, routers: 3, workers: 10 }, Policy { ..rules, capacity: 5 }, 0)
  var orders = List<Int>()
  for router, count in [12, 3, 6] {
    lead.traffic.add(Report { router, window: 0, estimates: Map.of_pairs([("arena", count)]) })
    orders.push(lead.review(100, "arena", 0).size)
  }

  // The first has a message for each router too.
  expect orders == [2 + 3, 0, 2]
}

// How many helpers each recruitment took. Each report has the arena's events, and the events that
// were steered to each of ten workers, with a capacity of 5.
fn sizes_with_busy_workers(reports: [(Window, Int, Int)]) -> List<Int> {
  layout = Layout { ..cluster, routers: reports.size, workers: 10 }
  var lead = Lead(0, layout, Policy { ..rules, capacity: 5 }, 0)
  for router, (window, events, per_worker) in reports {
    steered = Map.of(List.filled_by(10, worker => worker), worker => (worker, per_worker))
    lead.traffic.add(Report {
      router,
      window,
      estimates: Map.of_pairs([("arena", events)]),
      steered,
    })

    _ = lead.review(300, "arena", window)
  }

  recruitments = lead.timeline.all_rushes().flat_map(rush => rush.recruitments)
  recruitments.map(recruitment => recruitment.helpers.size)
}

test "the events of a rush's home and helpers size it, but only its own traffic makes it a rush" {
  expect sizes_with_busy_workers([(0, 10, 16)]) == [3]
  expect sizes_with_busy_workers([(0, 10, 0), (1, 10, 5), (2, 10, 6)]) == [2, 1]
  expect sizes_with_busy_workers([(0, 9, 99)]).is_empty()
  expect sizes_with_busy_workers([(0, 10, 0), (1, 9, 99)]) == [2]
}

test "a helper's events only count in windows after the one that recruited it" {
  expect sizes_with_busy_workers([(0, 10, 6), (0, 0, 0)]) == [2]
  expect sizes_with_busy_workers([(1, 10, 0), (0, 10, 6)]) == [2]
  expect sizes_with_busy_workers([(2, 10, 0), (0, 20, 0), (1, 10, 11)]) == [2, 1, 1]
}

test "a silent home is replaced, whichever router reports it, and whenever" {
  layout = Layout { routers: 2, workers: 5, window_length: 100 }
  var lead = Lead(layout.lead("arena"), layout, Policy { ..rules, helpers: 1, timeout: 30 }, 20)

  // The second router had no events in the arena. The home is w1.
  var reports: List<Report> = [
    Report { router: 0, window: 0, estimates: Map.of_pairs([("arena", 10)]) },
    Report { router: 1, window: 0, silent: [1, 3] },
  ]
  is_silence_first = each(false, true)
  if is_silence_first { reports.reverse() }
  var orders = List<Message>()
  for report in reports { orders += lead.receive(100, report) }
  expect orders.map(order => order.receiver().label())
    == if is_silence_first { ["w2", "w4", "r0", "r1"] } else { ["w2", "r0", "r1", "w4"] }
}

test "a report with a silent worker begins rushes in the order of the routers' reports" {
  layout = Layout { routers: 2, workers: 5, window_length: 100 }
  districts = List.filled_by(9, number => "suburb{number}").filter(name => layout.lead(name) == 0)
  var lead = Lead(0, layout, Policy { ..rules, helpers: 1, timeout: 30 }, 20)
  for router, names in [districts, districts.reversed()] {
    estimates = Map.of(names, name => (name, 5))
    _ = lead.receive(100, Report { router, window: 0, estimates, silent: [0] })
  }

  expect districts.size > 1
    and lead.timeline.all_rushes().map(rush => rush.id.district) == districts
}

test "a report that's too late adds no helper" {
  (now, added) = each((220, 1), (221, 0))
  var lead =
    Lead(0, Layout { ..cluster, workers: 5 }, Policy { ..rules, helpers: 1, timeout: 30 }, 20)
  rush = Report { router: 0, window: 0, estimates: Map.of_pairs([("arena", 10)]) }
  expect lead.receive(100, rush) is [:to_worker(2, :recruit(_)), :to_router(0, :begin(_))]
  expect lead.receive(now, Report { ..rush, window: 1, silent: [2] }).size == added
}

fn random_report(
  router: RouterId,
  window: Window,
  districts: [District],
  edit rng: random.Rng,
) -> Report {
  var report = Report { router, window }
  for district in districts {
    match rng.below(4) {
      0 => {}
      1 => report.estimates[district] = rng.between(1, 12)
      else => report.watched[district] = [0, 1, 9][rng.below(3)]
    }
  }

  for worker in 0..8 {
    if rng.below(2) == 0 { report.steered[worker] = rng.between(1, 12) }
    if rng.below(10) == 0 { report.silent.push(worker) }
  }

  report
}

test "a lead acts as promptly as one that reviews every district at every report" (seed: Int) {
  var rng = random.new(seed)
  layout = Layout { routers: rng.between(1, 3), workers: 8, window_length: 100 }
  policy = Policy { ..rules, cooldown: 100, helpers: 1, timeout: 30, capacity: each(none, 5) }
  districts = List.filled_by(9, number => "suburb{number}").filter(name => layout.lead(name) == 0)
  var lead = Lead(0, layout, policy, 1000), plain = Lead(0, layout, policy, 1000)
  for first in 0..12 by 2 {
    // Two windows' reports come in any order.
    now = layout.end_of(first + 1)
    var reports = List.filled_by(2 * layout.routers, number => {
      random_report(number / 2, first + number % 2, districts, edit rng)
    })

    rng.shuffle(edit reports)
    for report in reports {
      plain.traffic.add(report)
      expected = districts.flat_map(district => plain.review(now, district, report.window))
      orders = lead.receive(now, report)
      expect orders.size == expected.size and expected.all(order => orders.has(order))
    }
  }
}
