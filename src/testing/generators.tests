// Makes the events and the clusters that the simulation's tests run.
import random
import /src/events { Event, Kind, Millis }
import /src/layout { Layout }
import /src/network { Faults }
import /src/outages { RandomOutages }
import /src/policy { Policy }
import /src/simulation { Setup }

pub const window_length = 100

// Bursts and lulls in a few districts. Ids and kinds are drawn freely, so there are repeats,
// cancellations that come first, and requests that outlive several rushes.
pub fn random_events(edit rng: random.Rng) -> List<Event> {
  var events = List<Event>(), start = 0
  for _ in 0..rng.between(0, 14) {
    district = ["arena", "arena", "docks", "hill"][rng.below(4)]
    length = rng.between(1, 300)
    for _ in 0..rng.between(1, 40) {
      kind = [Kind.request, :request, :cancel, :pickup][rng.below(4)]
      events.push(Event { at: start + rng.below(length), kind, district, id: "{rng.below(90)}" })
    }

    start += rng.below(700)
  }

  events
}

// A request every `gap` milliseconds.
pub fn requests(district: Str, start: Millis, end: Millis, gap: Millis) -> List<Event> {
  List.filled_by((end - start) / gap, number => {
    at = start + number * gap
    Event { at, kind: :request, district, id: "{at}" }
  })
}

pub fn random_setup(edit rng: random.Rng) -> Setup {
  layout = Layout { routers: rng.between(1, 4), workers: rng.between(1, 5), window_length }
  faults = Faults {
    loss: [0, 10, 30, 70][rng.below(4)],
    repeats: [0, 20, 100][rng.below(3)],
    max_delay: [1, 10, 40, 400][rng.below(4)],
  }

  seed = rng.below(1 << 32)
  plan = RandomOutages {
    count: [0, 3, 15][rng.below(3)],
    earliest: 0,
    latest: 5000,
    max_length: [20, 900][rng.below(2)],
  }

  low = rng.between(1, 8)
  policy = Policy {
    high: low + rng.below(8),
    low,
    cooldown: rng.between(1, 500),
    helpers: rng.between(1, 4),
    counters: rng.between(1, 3),
  }

  Setup { layout, policy, faults, outages: plan.draw(layout.addresses(), seed), seed }
}

// Adds either or both, and spare workers. The short timeouts take healthy workers for silent.
pub fn with_capacity_or_timeout(setup: Setup, edit rng: random.Rng) -> Setup {
  var changed = setup
  changed.layout.workers += rng.below(5)
  options = rng.below(3)
  if options != 0 { changed.policy.capacity = rng.between(1, 8) }
  if options != 1 { changed.policy.timeout = [1, 15, 60, 300][rng.below(4)] }
  changed
}

// A test that calls this runs twice: with neither of those options, and with one or both.
pub fn either_setup(edit rng: random.Rng) -> Setup {
  setup = random_setup(edit rng)
  if each(false, true) { with_capacity_or_timeout(setup, edit rng) } else { setup }
}

// Nothing is lost, every packet takes 1 ms, and the summaries have room for every district.
pub fn flawless(setup: Setup) -> Setup {
  Setup {
    ..setup,
    policy: Policy { ..setup.policy, counters: 3 },
    faults: Faults { ..setup.faults, loss: 0, max_delay: 1 },
    outages: [],
  }
}

// A cluster with no faults, for tests that choose their own events.
pub const calm = Setup {
  layout: Layout { routers: 2, workers: 4, window_length },
  policy: Policy { high: 20, low: 5, cooldown: 500, helpers: 3, counters: 4 },
  faults: Faults { loss: 0, repeats: 0, max_delay: 1 },
  outages: [],
  seed: 1,
}
