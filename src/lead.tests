import random

const cluster = Layout { routers: 1, workers: 4, window_length: 100 }
const rules = Policy { high: 10, low: 4, cooldown: 250, helpers: 2, counters: 4 }
const ample_patience = 1000

// Router 0's report, with its exact count of the arena.
fn watched(window: Window, count: Int) -> Report {
  Report { router: 0, window, watched: Map.of_pairs([("arena", count)]) }
}

// A report with a summary's count of the arena.
fn estimated(router: RouterId, window: Window, count: Int) -> Report {
  Report { router, window, estimates: Map.of_pairs([("arena", count)]) }
}

data Outcome { rushes: List<Rush>, orders: List<Message> }

// Gives the arena's lead the reports in this order, each as early as it could come. None is too
// late. With `restarts`, the lead restarts before each.
fn play(reports: [Report], policy: Policy, layout: Layout, restarts: Bool = false) -> Outcome {
  var lead = Lead(layout.lead("arena"), layout, policy, ample_patience)
  var now = 0, orders = List<Message>()
  for report in reports {
    if restarts { lead.restart() }
    now = max(now, layout.end_of(report.window))
    orders += lead.receive(now, report)
  }

  Outcome { rushes: lead.timeline.all_rushes(), orders }
}

// How many helpers each of each rush's recruitments took.
fn Outcome.sizes(self) -> List<List<Int>> {
  @rushes.map(rush => rush.recruitments.map(recruitment => recruitment.helpers.size))
}

fn Outcome.receivers(self) -> Text { @orders.map(order => order.receiver().label()).join(" ") }

// The windows that decided each rush, after these windows' counts.
fn decisions(counts: [(Window, Int)], policy: Policy = rules) -> List<(Window, Window?)> {
  outcome = play(counts.map(((window, count)) => watched(window, count)), policy, cluster)
  outcome.rushes.map(rush => (rush.first_recruitment().window, rush.withdrawal?.window))
}

fn in_order(counts: [Int]) -> List<(Window, Window?)> {
  decisions(List.filled_by(counts.size, window => (window, counts[window])))
}

test "a district is spread once, when it reaches the upper threshold" {
  expect in_order([9, 9, 9]).is_empty()
  expect in_order([9, 10, 50]) == [(1, none)]
  expect decisions([(0, 50)], Policy { ..rules, helpers: 0 }).is_empty()
}

test "the cooldown is rounded up to whole windows" {
  expect in_order([10, 3, 3]) == [(0, none)]
  expect in_order([10, 3, 3, 3, 9, 10]) == [(0, 3), (5, none)]
}

test "a window at the lower threshold, or with no report, starts the cooldown again" {
  expect in_order([10, 0, 0, 4, 0, 0, 0]) == [(0, 6)]
  expect decisions([(0, 10), (1, 0), (2, 0), (4, 0), (5, 0), (6, 0)]) == [(0, 6)]
}

test "a late report doesn't fold a district that's busy again" {
  expect decisions([(0, 10), (1, 0), (2, 0), (4, 4), (3, 0)]) == [(0, none)]
}

test "a late report doesn't bring back a rush that's over" {
  expect decisions([(0, 10), (2, 0), (3, 0), (4, 0), (1, 50)]) == [(0, 4)]
}

const ten_workers = Layout { ..cluster, workers: 10 }
const capacity_of_five = Policy { ..rules, capacity: 5 }

fn sizes(counts: [(Window, Int)]) -> List<List<Int>> {
  reports = counts.map(((window, count)) => watched(window, count))
  play(reports, capacity_of_five, ten_workers).sizes()
}

test "a rush gets the chosen number of helpers, or more if its traffic needs them" {
  expect sizes([(0, 10), (1, 15)]) == [[2]]
  expect sizes([(0, 16), (1, 20), (2, 21), (3, 10), (4, 25)]) == [[3, 1]]
  expect sizes([(0, 10), (1, 1000), (2, 2000)]) == [[2, 7]]
}

test "traffic under the upper threshold gets no helper, however small the capacity" {
  policy = Policy { ..rules, capacity: 1 }
  expect decisions([(0, 9)], policy).is_empty()
}

test "the next rush is sized afresh, even if a report on the last comes late" {
  expect sizes([(0, 30), (2, 0), (3, 0), (4, 0), (5, 10), (1, 50)]) == [[5], [2]]
}

test "a report that a newer one overtook still adds helpers" {
  expect sizes([(1, 10), (0, 20)]) == [[2, 1]]
}

test "a cooldown from before a helper was added doesn't withdraw it, after a restart either" {
  reports = [watched(0, 10), watched(2, 20), watched(1, 0), watched(3, 0)]
  outcome = play(reports, Policy { ..capacity_of_five, cooldown: 100 }, cluster, restarts: true)
  withdrawal = try outcome.rushes[0].withdrawal

  expect outcome.sizes() == [[2, 1]]
  expect outcome.rushes[0].recruitments.map(recruitment => recruitment.window) == [0, 2]
  expect withdrawal.window == 3 and withdrawal.helpers.size == 3
}

test "each router's report on a window adds what the total now needs" {
  reports = [estimated(0, 0, 12), estimated(1, 0, 3), estimated(2, 0, 6)]
  layout = Layout { ..ten_workers, routers: 3 }
  expect play(reports[..1], capacity_of_five, layout).sizes() == [[2]]
  expect play(reports[..2], capacity_of_five, layout).sizes() == [[2]]
  expect play(reports[..3], capacity_of_five, layout).sizes() == [[2, 2]]
}

test "each helper gets its orders, and routers only hear of a rush's start and end" {
  reports = [watched(0, 10), watched(1, 20), watched(2, 20), watched(3, 0)]
  layout = Layout { ..cluster, workers: 5 }
  (recruited, added, withdrew) = ("w2 w3 r0", "w4", "w2 w3 w4 r0")
  expect play(reports, Policy { ..capacity_of_five, cooldown: 100 }, layout).receivers()
    == "{recruited} {added} {withdrew}"
}

// Each report is from another router. It has a window, the arena's events, and the events that were
// steered to every one of the workers.
fn sizes_with_busy_workers(counts: [(Window, Int, Int)]) -> List<List<Int>> {
  reports = List.filled_by(counts.size, router => {
    (window, events, per_worker) = counts[router]
    steered = Map.of_pairs(List.filled_by(ten_workers.workers, worker => (worker, per_worker)))
    Report { ..estimated(router, window, events), steered }
  })

  play(reports, capacity_of_five, Layout { ..ten_workers, routers: counts.size }).sizes()
}

test "the events of a rush's home and helpers size it, but only its own traffic makes it a rush" {
  expect sizes_with_busy_workers([(0, 10, 16)]) == [[3]]
  expect sizes_with_busy_workers([(0, 10, 0), (1, 10, 5), (2, 10, 6)]) == [[2, 1]]
  expect sizes_with_busy_workers([(0, 9, 99)]).is_empty()
  expect sizes_with_busy_workers([(0, 10, 0), (1, 9, 99)]) == [[2]]
}

test "a helper's events only count in windows after the one that recruited it" {
  expect sizes_with_busy_workers([(0, 10, 6), (0, 0, 0)]) == [[2]]
  expect sizes_with_busy_workers([(1, 10, 0), (0, 10, 6)]) == [[2]]
  expect sizes_with_busy_workers([(2, 10, 0), (0, 20, 0), (1, 10, 11)]) == [[2, 1, 1]]
}

const one_helper_and_timeout = Policy { ..rules, helpers: 1, timeout: 30 }

test "a silent home is replaced, whichever router reports it, and whenever" {
  layout = Layout { ..cluster, routers: 2, workers: 5 }

  // The second router had no events in the arena. The home is w1.
  (rush, silence) = (estimated(0, 0, 10), Report { router: 1, window: 0, silent: [1, 3] })
  expect play([silence, rush], one_helper_and_timeout, layout).receivers() == "w2 w4 r0 r1"
  expect play([rush, silence], one_helper_and_timeout, layout).receivers() == "w2 r0 r1 w4"
}

fn suburbs_led_by(lead: RouterId, layout: Layout) -> List<District> {
  List.filled_by(9, number => "suburb{number}").filter(name => layout.lead(name) == lead)
}

test "a report with a silent worker begins rushes in the order of the routers' reports" {
  layout = Layout { ..cluster, routers: 2, workers: 5 }
  districts = suburbs_led_by(layout.lead("arena"), layout)
  reports = [(0, districts), (1, districts.reversed())].map(((router, names)) => {
    Report { router, window: 0, estimates: Map.of(names, name => (name, 5)), silent: [0] }
  })

  rushes = play(reports, one_helper_and_timeout, layout).rushes
  expect districts.size > 1 and rushes.map(rush => rush.id.district) == districts
}

test "a report that's too late adds no helper" {
  (now, added) = each((220, 1), (221, 0))
  var lead = Lead(0, Layout { ..cluster, workers: 5 }, one_helper_and_timeout, 20)
  rush = estimated(0, 0, 10)
  expect lead.receive(100, rush) is [:to_worker(2, :recruit(_)), :to_router(0, :begin(_))]
  expect lead.receive(now, Report { ..rush, window: 1, silent: [2] }).size == added
}

fn random_report(
  router: RouterId,
  window: Window,
  districts: [District],
  edit rng: random.Rng,
) -> Report {
  var report = Report { router, window }
  for district in districts {
    match rng.below(4) {
      0 => {}
      1 => report.estimates[district] = rng.between(1, 12)
      else => report.watched[district] = [0, 1, 9][rng.below(3)]
    }
  }

  for worker in 0..8 {
    if rng.below(2) == 0 { report.steered[worker] = rng.between(1, 12) }
    if rng.below(10) == 0 { report.silent.push(worker) }
  }

  report
}

test "a lead acts as promptly as one that reviews every district at every report" (seed: Int) {
  var rng = random.new(seed)
  layout = Layout { routers: rng.between(1, 3), workers: 8, window_length: 100 }
  policy = Policy { ..one_helper_and_timeout, cooldown: 100, capacity: each(none, 5) }
  districts = suburbs_led_by(0, layout)
  var lead = Lead(0, layout, policy, ample_patience)
  var plain = Lead(0, layout, policy, ample_patience)
  for first in 0..12 by 2 {
    // Two windows' reports come in any order.
    now = layout.end_of(first + 1)
    var reports = List.filled_by(2 * layout.routers, number => {
      random_report(number / 2, first + number % 2, districts, edit rng)
    })

    rng.shuffle(edit reports)
    for report in reports {
      plain.traffic.add(report)
      expected = districts.flat_map(district => plain.review(now, district, report.window))
      orders = lead.receive(now, report)
      expect orders.size == expected.size and expected.all(order => orders.has(order))
    }
  }
}
