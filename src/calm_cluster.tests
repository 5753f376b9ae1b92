// Fixed cases on a whole cluster, which has no faults but the outages that a case gives it.
import ./address { Address }
import ./events { Event }
import ./outages { Outage }
import ./policy { Policy }
import ./rush { Rush }
import ./simulation { Setup, Simulation, finish_observed, finished, settled_after }
import ./testing/generators { calm, requests }
import ./testing/models { end_of, start_of }

test "a rush is shared evenly, and pickups find the worker that holds each request" {
  asked = requests("arena", 0, 2000, 1)
  picked_up = asked.map(event => Event { ..event, at: event.at + 2000, kind: :pickup })
  simulation = settled_after(4000, calm, asked + picked_up)

  expect simulation.rushes() is [Rush { withdrawal: none, .. }]
  for id in 0..4 {
    expect simulation.worker(id).waiting()["arena"] == 0
    expect 900 < simulation.worker(id).load.events < 1200
  }
}

test "a worker that's busy with another district isn't the first choice of helper" {
  busy = (calm.layout.home("arena") + 1) % 4
  suburb = try List
    .filled_by(50, number => "suburb{number}")
    .first_where(name => calm.layout.home(name) == busy)
  setup = Setup { ..calm, policy: Policy { ..calm.policy, helpers: 1 } }
  rush = requests("arena", 0, end_of(0), 1)

  expect finished(setup, rush).rushes()[0].helpers == [busy]
  expect finished(setup, rush + requests(suburb, 0, end_of(0), 10)).rushes()[0].helpers
    == [(busy + 1) % 4]
}

test "traffic between the thresholds keeps the helpers" {
  events = requests("arena", 0, end_of(0), 1) + requests("arena", start_of(1), 5000, 20)
  expect finished(calm, events).rushes().map(rush => rush.withdrawal?.at) == [5501]
}

test "a crowded summary doesn't hold up a withdrawal" {
  suburbs =
    requests("", start_of(1), 3000, 1).map(event => Event { ..event, district: "suburb{event.id}" })
  simulation = finished(calm, requests("arena", 0, end_of(0), 1) + suburbs)
  expect simulation.rushes().map(rush => rush.withdrawal?.at) == [701]
}

test "a router that's down is not taken for a quiet one" {
  outage = Outage { node: :router(each(0, 1)), start: 350, length: 3000 }
  simulation = finished(Setup { ..calm, outages: [outage] }, requests("arena", 0, end_of(0), 1))

  // It's back at 3350, so the first whole window that it sees starts at 3400.
  expect simulation.rushes().map(rush => rush.withdrawal?.at) == [3901]
}

test "a second rush may come thousands of years later, and be listed first" {
  later = 999_999_999_000_000
  simulation =
    finished(calm, requests("arena", later, later + 300, 1) + requests("arena", 0, 300, 1))
  expect simulation.rushes().map(rush => rush.id.term) == [0, 1]
  expect simulation.waiting()["arena"] == 600
}

test "an event waits for a router or a worker until its last outage ends" {
  event = Event { at: 10, kind: :request, district: "arena", id: "ann" }
  node =
    each(Address.router(calm.layout.router_for(event)), Address.worker(calm.layout.home("arena")))
  outages: List<Outage> = [
    Outage { node, start: 0, length: 500 },
    Outage { node, start: 400, length: 600 },
  ]
  simulation = settled_after(10, Setup { ..calm, outages }, [event])

  expect 1000 < simulation.now < 1100
  expect simulation.restarts == 1
  expect simulation.waiting()["arena"] == 1
}

test "an outage of thousands of years is waited out" {
  outage = Outage {
    node: :worker(calm.layout.home("arena")),
    start: 0,
    length: 1_000_000_000_000_000,
  }

  expect finished(Setup { ..calm, outages: [outage] }, requests("arena", 0, 10, 1))
      .waiting()["arena"]
    == 10
}

test "a helper that's down is given no requests" {
  helper = (calm.layout.home("arena") + 1) % 4
  outage = Outage { node: :worker(helper), start: 0, length: 9000 }
  simulation = finished(Setup { ..calm, outages: [outage] }, requests("arena", 0, 1000, 1))

  expect simulation.rushes()[0].helpers.has(helper)
  expect simulation.worker(helper).load.events == 0
}

test "a helper that goes down gets no new requests from its timeout until it's back" {
  helper = (calm.layout.home("arena") + 1) % 4
  setup = Setup {
    ..calm,
    policy: Policy { ..calm.policy, timeout: 20, capacity: each(none, 25) },
    outages: [Outage { node: :worker(helper), start: 300, length: 400 }],
  }

  var simulation = Simulation(setup, requests("arena", 0, 1000, 1))
  taken = finish_observed(edit simulation).deliveries.filter(delivery => delivery.to == helper)
  expect taken.any(delivery => 300 <= delivery.event.at < 320)
  expect not taken.any(delivery => 350 <= delivery.event.at < 700)
  expect taken.any(delivery => 700 <= delivery.event.at < 750)
  expect simulation.waiting()["arena"] == 1000
}
