// These tests run whole clusters, and judge them by the input events alone.
import random
import ./events { Kind }
import ./outages { RandomOutages }

// The spec's count: a district's requests that haven't been canceled or picked up.
fn true_counts(events: [Event]) -> Map<District, Int> {
  ended =
    Set.of(events.filter(event => event.kind != :request).map(event => (event.district, event.id)))
  asked =
    Set.of(events.filter(event => event.kind == :request).map(event => (event.district, event.id)))
  var counts = Map.of(events, event => (event.district, 0))
  for request in asked.difference(ended) { counts.increment(request.0) }
  counts
}

// Bursts and lulls in a few districts. Ids and kinds are drawn freely, so there are repeats,
// cancellations that come first, and requests that outlive several rushes.
fn random_events(edit rng: random.Rng) -> List<Event> {
  var events = List<Event>(), start = 0
  for _ in 0..rng.between(0, 14) {
    district = ["arena", "arena", "docks", "hill"][rng.below(4)]
    length = rng.between(1, 300)
    for _ in 0..rng.between(1, 40) {
      kind = [Kind.request, :request, :cancel, :pickup][rng.below(4)]
      events.push(Event { at: start + rng.below(length), kind, district, id: "{rng.below(90)}" })
    }

    start += rng.below(700)
  }

  events
}

fn random_setup(edit rng: random.Rng) -> Setup {
  layout = Layout { routers: rng.between(1, 4), workers: rng.between(1, 5), window_length: 100 }
  faults = Faults {
    loss: [0, 10, 30, 70][rng.below(4)],
    repeats: [0, 20, 100][rng.below(3)],
    max_delay: [1, 10, 40, 400][rng.below(4)],
  }

  seed = rng.below(1 << 32)
  plan = RandomOutages {
    count: [0, 3, 15][rng.below(3)],
    earliest: 0,
    latest: 5000,
    max_length: [20, 900][rng.below(2)],
  }

  Setup { layout, faults, outages: plan.draw(layout.addresses(), seed), seed }
}

test "whenever messages have settled, every count is exact" (seed: Int) {
  var rng = random.new(seed)
  events = random_events(edit rng)
  var simulation = Simulation(random_setup(edit rng), events)
  while simulation.agenda.peek()?.at is some(time) {
    while simulation.agenda.peek()?.at == time { simulation.step() }
    if simulation.is_settled() {
      expect simulation.waiting() == true_counts(events.filter(event => event.at <= time))
    }
  }

  expect simulation.is_settled()
  expect simulation.waiting() == true_counts(events)
}

const calm = Setup {
  layout: Layout { routers: 2, workers: 4, window_length: 100 },
  faults: Faults { loss: 0, repeats: 0, max_delay: 1 },
  outages: [],
  seed: 1,
}

test "an event waits for a router or a worker until its last outage ends" {
  event = Event { at: 10, kind: :request, district: "arena", id: "ann" }
  node =
    each(Address.router(calm.layout.router_for(event)), Address.worker(calm.layout.home("arena")))
  outages: List<Outage> = [
    Outage { node, start: 0, length: 500 },
    Outage { node, start: 400, length: 600 },
  ]
  var simulation = Simulation(Setup { ..calm, outages }, [event])
  simulation.settle_after(10)

  expect 1000 < simulation.now < 1100
  expect simulation.restarts == 1
  expect simulation.waiting()["arena"] == 1
}
