import ./messages { RushId }
import ./meter { Report }
import ./rush { Decision }

const cluster = Layout { routers: 1, workers: 4, window_length: 100 }
const rules = Policy { high: 10, low: 4, cooldown: 250, helpers: 2, counters: 4 }

// The helpers that the arena gets for this one report.
fn chosen(report: Report, layout: Layout, policy: Policy, rush: Rush? = none) -> List<WorkerId> {
  var traffic = Traffic(1)
  traffic.add(report)
  district: District = "arena"
  Sizing { layout, policy, traffic, district, window: report.window, rush }.choose_helpers()
}

test "the helpers are the least busy workers, apart from the home" {
  home = cluster.home("arena")
  (busy, idle, light) = ((home + 1) % 4, (home + 2) % 4, (home + 3) % 4)
  report = Report {
    router: 0,
    window: 0,
    estimates: Map.of_pairs([("arena", 10)]),
    steered: Map.of_pairs([(busy, 9), (light, 1)]),
  }

  expect chosen(report, cluster, rules) == [idle, light].sorted()
  expect chosen(report, cluster, Policy { ..rules, helpers: 9 }).size == 3
}

// The helpers to add to w2, if the arena had this many events and these workers were silent.
fn replacements(events: Int, silent: List<WorkerId>) -> List<WorkerId> {
  rush = Rush {
    id: RushId { district: "arena", term: 0 },
    helpers: [2],
    recruitments: [Decision { at: 100, window: 0, helpers: [2] }],
  }

  report = Report { router: 0, window: 1, watched: Map.of_pairs([("arena", events)]), silent }
  chosen(report, Layout { ..cluster, workers: 5 }, Policy { ..rules, helpers: 1 }, rush)
}

// The home is w1.
test replacements {
  10, []              => []
  10, [3]             => []
  10, [2]             => [3]
  9, [2]              => []
  10, [1, 3]          => [4]
  10, [1, 2]          => [3, 4]
  10, [1, 2, 3, 4]    => [0]
  10, [0, 1, 2, 3, 4] => []
}
