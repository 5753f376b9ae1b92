import ./meter { Report }

const cluster = Layout { routers: 1, workers: 4, window_length: 100 }
const rules = Policy { high: 10, low: 4, cooldown: 250, helpers: 2, counters: 4 }

// Reports each window's count in the order given, and returns the windows that decided each rush.
fn decisions(counts: [(Window, Int)], policy: Policy = rules) -> List<(Window, Window?)> {
  var lead = Lead(cluster, policy), traffic = Traffic(1), now = 0
  for (window, count) in counts {
    now = max(now, (window + 1) * 100)
    traffic.add(Report { router: 0, window, watched: Map.of_pairs([("arena", count)]) })
    _ = lead.review(now, traffic, "arena", window)
  }

  lead.history().map(rush => (rush.recruited.window, rush.withdrawn?.window))
}

fn in_order(counts: [Int]) -> List<(Window, Window?)> {
  decisions(List.filled_by(counts.size, window => (window, counts[window])))
}

test "a district is spread once, when it reaches the upper threshold" {
  expect in_order([9, 9, 9]).is_empty()
  expect in_order([9, 10, 50]) == [(1, none)]
  expect decisions([(0, 50)], Policy { ..rules, helpers: 0 }).is_empty()
}

test "the cooldown is rounded up to whole windows" {
  expect in_order([10, 3, 3]) == [(0, none)]
  expect in_order([10, 3, 3, 3, 9, 10]) == [(0, 3), (5, none)]
}

test "a window at the lower threshold, or with no report, starts the cooldown again" {
  expect in_order([10, 0, 0, 4, 0, 0, 0]) == [(0, 6)]
  expect decisions([(0, 10), (1, 0), (2, 0), (4, 0), (5, 0), (6, 0)]) == [(0, 6)]
}

test "a late report doesn't fold a district that's busy again" {
  expect decisions([(0, 10), (1, 0), (2, 0), (4, 4), (3, 0)]) == [(0, none)]
}

test "a late report doesn't bring back a rush that's over" {
  expect decisions([(0, 10), (2, 0), (3, 0), (4, 0), (1, 50)]) == [(0, 4)]
}

test "the helpers are the least loaded workers, apart from the home" {
  home = cluster.home("arena")
  (busy, idle, light) = ((home + 1) % 4, (home + 2) % 4, (home + 3) % 4)
  var traffic = Traffic(1)
  traffic.add(Report { router: 0, window: 0, loads: Map.of_pairs([(busy, 9), (light, 1)]) })

  expect rules.choose_helpers(cluster, traffic, "arena", 0) == [idle, light].sorted()
  expect Policy { ..rules, helpers: 9 }.choose_helpers(cluster, traffic, "arena", 0).size == 3
}
