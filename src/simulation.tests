// These tests run whole generated clusters, and judge them by the input events alone. Their
// generators and models are in testing/, and the fixed cases are in calm_cluster.tests.
import random
import ./book { Book }
import ./events { RequestId }
import ./messages { RushId }
import ./outages { RandomOutages }
import ./output
import ./testing/generators {
  calm, either_setup, flawless, random_events, random_setup, requests, window_length,
  with_capacity_or_timeout,
}
import ./testing/models { end_of, start_of, window_at }
import ./testing/observer { Observer }

pub fn finished(setup: Setup, events: List<Event>) -> Simulation {
  var simulation = Simulation(setup, events)
  simulation.finish()
  simulation
}

pub fn settled_after(time: Millis, setup: Setup, events: List<Event>) -> Simulation {
  var simulation = Simulation(setup, events)
  simulation.settle_after(time)
  simulation
}

pub fn finish_observed(edit simulation: Simulation) -> Observer {
  var observer = Observer()
  while simulation.agenda.peek() is some(next) {
    address = next.address
    if next.happening.value is :input(:packet(packet)) and simulation.hosts[address].outages == 0 {
      observer.see_arrival(next.at, packet)
    }

    simulation.step()
    observer.look_at(simulation.now, address, simulation.hosts[address].node.role)
  }

  observer
}

fn entries(district: District, book: Book) -> List<(District, RequestId)> {
  book.statuses.keys().map(id => (district, id))
}

// The requests in the books of homes, and of helpers that haven't been withdrawn.
fn Simulation.book_entries(self) -> List<(District, RequestId)> {
  var found = List<(District, RequestId)>()
  for id in 0..@layout.workers {
    for district, book in @worker(id).home_books { found += entries(district, book) }
    for rush, book in @worker(id).helper_books { found += entries(rush.district, book) }
  }

  found
}

fn Simulation.left_with_helpers(self) -> List<(District, RequestId)> {
  var found = List<(District, RequestId)>()
  for id in 0..@layout.workers {
    for rush, book in @worker(id).withdrawn { found += entries(rush.district, book) }
  }

  found
}

test "whenever messages have settled, every count is exact" (seed: Int) {
  var rng = random.new(seed)
  events = random_events(edit rng)
  var simulation = Simulation(either_setup(edit rng), events)
  while simulation.agenda.peek()?.at is some(time) {
    while simulation.agenda.peek()?.at == time { simulation.step() }
    if simulation.is_settled() {
      played = events.filter(event => event.at <= time)
      expect simulation.waiting() == models.true_counts(played)

      // No request is in two books, so all of its events reached the one that holds it.
      held = simulation.book_entries()
      expect Set.of(held).size == held.size

      // The others were closed when their helpers were withdrawn.
      left = simulation.left_with_helpers()
      expect Set.of(held + left) == Set.of(played.map(event => (event.district, event.id)))
      expect Set.of(left).size == left.size
        and not models.open_requests(played).has_any(Set.of(left))
    }
  }

  expect simulation.is_settled()
  expect simulation.waiting() == models.true_counts(events)
}

// Otherwise the other tests could pass because the faults never reached a node.
test "the packets that are counted as lost or repeated really are" (seed: Int) {
  var rng = random.new(seed)
  var simulation = Simulation(random_setup(edit rng), random_events(edit rng)), arrivals = 0
  while simulation.agenda.peek() is some(next) {
    if next.happening.value is :input(:packet(_)) { arrivals += 1 }
    simulation.step()
  }

  network = simulation.network
  expect arrivals == network.sent - network.lost + network.repeated
}

test "helpers come only for a real rush, and go only after real quiet" (seed: Int) {
  var rng = random.new(seed)
  events = random_events(edit rng)
  setup = either_setup(edit rng)
  simulation = finished(setup, events)
  for rush in simulation.rushes() {
    district = rush.id.district
    withdrawal = rush.withdrawal else panic("the district was never folded back")
    quiet_end = end_of(withdrawal.window)
    quiet_start = quiet_end - setup.policy.cooldown
    for recruitment in rush.recruitments {
      expect models.true_traffic(events, district, recruitment.window) >= setup.policy.high
      expect end_of(recruitment.window) <= quiet_start
    }

    expect quiet_end <= withdrawal.at <= quiet_end + setup.faults.timing().patience
    for window in window_at(quiet_start)..=withdrawal.window {
      expect models.true_traffic(events, district, window) < setup.policy.low
    }
  }
}

test "no node uses a helper before a real rush, or drops it before real quiet" (seed: Int) {
  var rng = random.new(seed)
  events = random_events(edit rng)
  setup = either_setup(edit rng)
  var simulation = Simulation(setup, events)
  for district, uses in finish_observed(edit simulation).uses.group_by(use => use.rush.district) {
    // Each term needs a rush and then a cooldown of its own, so take the earliest that there are.
    var next_window = 0
    for term in 0..=(uses.map(use => use.rush.term).max() else 0) {
      rush = models.first_rush(events, district, next_window, setup.policy)
        else panic("there was no rush")
      next_window = models.first_cooled(events, district, rush + 1, setup.policy) + 1
      for use in uses.filter(use => use.rush.term == term) {
        expect use.start > end_of(rush)
        expect use.stop is some(stop) and stop > start_of(next_window)
      }
    }
  }
}

// The lead's record is what's printed, and what "helpers come only for a real rush" checks.
test "the nodes use just the helpers in the timeline, and follow its times" (seed: Int) {
  var rng = random.new(seed)
  setup = either_setup(edit rng)
  var simulation = Simulation(setup, random_events(edit rng))
  uses = finish_observed(edit simulation).uses
  rushes = Map.of(simulation.rushes(), rush => (rush.id, rush))
  for use in uses {
    rush = try rushes.get(use.rush)
    (stop, withdrawn) = (try use.stop, (try rush.withdrawal).at)
    expect rush.helpers.has(use.helper) and use.helper != setup.layout.home(use.rush.district)
    recruitment = try rush.recruitments.first_where(own => own.helpers.has(use.helper))
    expect use.start > recruitment.at and stop > withdrawn
    if setup.faults.loss == 0 and setup.outages.is_empty() {
      expect stop <= withdrawn + setup.faults.max_delay
    }
  }
}

test "without faults, every rush gets its helpers, and loses them, right on time" (seed: Int) {
  var rng = random.new(seed)
  events = random_events(edit rng)
  setup = flawless(random_setup(edit rng))
  helpers = min(setup.policy.helpers, setup.layout.workers - 1)
  var simulation = Simulation(setup, events)
  uses = finish_observed(edit simulation).uses
  for district in Set.of(events.map(event => event.district)) {
    expected = models.modeled_uses(events, district, setup.policy)
      .flat_map(times => List.filled(helpers, times))
    for id in 0..setup.layout.routers {
      own = uses.filter(use => use.node == :router(id) and use.rush.district == district)
      expect own.map(use => (use.start, use.stop)) == expected
    }
  }
}

test "no worker's outage delays a withdrawal" (seed: Int) {
  var rng = random.new(seed)
  events = random_events(edit rng)
  var setup = flawless(either_setup(edit rng))
  plan = RandomOutages { count: 8, earliest: 0, latest: rng.below(3000), max_length: 6000 }
  setup.outages = plan.draw(setup.layout.addresses().filter(node => node is :worker(_)), setup.seed)
  for rush in finished(setup, events).rushes() {
    // The routers hear of a rush just after the next window begins, so they watch the one after.
    last = models.first_cooled(
      events,
      rush.id.district,
      rush.first_recruitment().window + 2,
      setup.policy,
    )
    expect rush.withdrawal?.at == end_of(last) + 1
  }
}

test "no helper is recruited beyond the real need, once silent workers are left out" (seed: Int) {
  var rng = random.new(seed)
  events = random_events(edit rng)
  setup = with_capacity_or_timeout(random_setup(edit rng), edit rng)
  var simulation = Simulation(setup, events)
  observer = finish_observed(edit simulation)
  for rush in simulation.rushes() {
    district = rush.id.district
    var serving: List<Int> = [setup.layout.home(district)]
    for recruitment in rush.recruitments {
      serving += recruitment.helpers
      silent =
        observer.reported_silent(setup.layout.lead(district), recruitment.window, recruitment.at)
      steered = models.true_steered(observer, setup.layout, rush, recruitment.window)
      expect serving.count(worker => not silent.has(worker)) <= models.true_need(
        models.true_traffic(events, district, recruitment.window),
        steered,
        setup.policy,
      )
    }

    expect Set.of(serving).size == serving.size and rush.helpers == serving[1..].sorted()
  }
}

test "without faults, a rush grows to each window's need as soon as it's reported" (seed: Int) {
  var rng = random.new(seed)
  events = random_events(edit rng)
  var setup = flawless(with_capacity_or_timeout(random_setup(edit rng), edit rng))
  setup.policy.timeout = none
  var simulation = Simulation(setup, events)
  observer = finish_observed(edit simulation)
  for rush in simulation.rushes() {
    var need = 0
    for window in rush.first_recruitment().window..=(try rush.withdrawal).window {
      traffic = models.true_traffic(events, rush.id.district, window)
      steered = models.true_steered(observer, setup.layout, rush, window)
      need = max(need, models.true_need(traffic, steered, setup.policy))
      so_far = rush.recruitments.filter(recruitment => recruitment.at <= end_of(window) + 1)
      expect 1 + so_far.sum(recruitment => recruitment.helpers.size)
        == min(need, setup.layout.workers)
    }
  }
}

test "a timeout that has nothing to work around changes nothing, not even a packet" (seed: Int) {
  var rng = random.new(seed)
  events = random_events(edit rng)
  var setup = random_setup(edit rng)
  if each(false, true) {
    setup.policy.helpers = 0
  } else {
    setup.faults.loss = 0
    setup.outages = []
  }

  expected = output.describe(finished(setup, events))
  setup.policy.timeout = 2 * setup.faults.max_delay + 1
  expect output.describe(finished(setup, events)) == expected
}

test "in the end, every district is on its home worker alone" (seed: Int) {
  var rng = random.new(seed)
  setup = either_setup(edit rng)
  simulation = finished(setup, random_events(edit rng))
  for id in 0..setup.layout.workers {
    expect simulation.worker(id).helper_books.is_empty()
    expect simulation.worker(id).waiting().all((district, _) => setup.layout.home(district) == id)
  }
}

// A line of the workers' table.
data Row { waiting: Int, events: Int, peak: Int, merged: Int, over: Int? }

fn Simulation.printed_row(self, id: Int) -> Row? {
  text = output.describe(self)
  line = try text.lines().first_where(line => line.starts_with("w{id} "))
  match line.words().filter_map(word => word.to_int()) {
    [waiting, events, peak, merged] => Row { waiting, events, peak, merged, over: none }
    [waiting, events, peak, merged, over] => Row { waiting, events, peak, merged, over }
    else => none
  }
}

test "without helpers or faults, the printed loads follow from the input" (seed: Int) {
  var rng = random.new(seed)
  events = random_events(edit rng)
  setup = flawless(either_setup(edit rng))
  simulation = finished(Setup { ..setup, policy: Policy { ..setup.policy, helpers: 0 } }, events)
  for id in 0..setup.layout.workers {
    own = events.filter(event => setup.layout.home(event.district) == id)
    expect simulation.printed_row(id) == Row {
      waiting: models.waiting_at_home(events, setup.layout, id),
      events: own.size,
      peak: models.most_in_a_window(own.map(event => event.at + 1)),
      merged: 0,
      over: models.windows_over(own.map(event => event.at + 1), setup.policy),
    }
  }
}

test "the printed loads count each event where it went, whatever the faults" (seed: Int) {
  var rng = random.new(seed)
  events = random_events(edit rng)
  setup = either_setup(edit rng)
  var simulation = Simulation(setup, events)
  deliveries = finish_observed(edit simulation).deliveries

  // The routers deliver just the input, each event once.
  routed = deliveries.filter(delivery => delivery.from is :router(_))
  expect routed.map(delivery => delivery.event.line()).sorted()
    == events.map(event => event.line()).sorted()

  // A helper either passes an event home, or records it. It hands back what that leaves waiting.
  var kept = routed.filter(delivery => delivery.to != setup.layout.home(delivery.event.district))
  for passed in deliveries.filter(delivery => delivery.from is :worker(_)) {
    expect passed.to == setup.layout.home(passed.event.district)
    kept.remove(
      try kept.find_where(taken => passed.from == :worker(taken.to) and taken.event == passed.event)
    )
  }

  handed_back = models.open_requests(kept.map(delivery => delivery.event))
  for id in 0..setup.layout.workers {
    times = deliveries.filter(delivery => delivery.to == id).map(delivery => delivery.at)
    expect simulation.printed_row(id) == Row {
      waiting: models.waiting_at_home(events, setup.layout, id),
      events: times.size,
      peak: models.most_in_a_window(times),
      merged: handed_back.count(request => setup.layout.home(request.0) == id),
      over: models.windows_over(times, setup.policy),
    }
  }
}

test "a helper hands back just who is waiting when it hears of its withdrawal" (seed: Int) {
  var rng = random.new(seed)
  setup = either_setup(edit rng)
  var simulation = Simulation(setup, random_events(edit rng))
  var given = Map<(Int, RushId), List<Event>>(), expected = List<Text>(), sent = List<Text>()
  for (from, to, message) in finish_observed(edit simulation).worker_mail {
    match message {
      :help_with(event, term) =>
        given.get_or_insert((to, RushId { district: event.district, term }), []).push(event)
      :withdraw(rush) => {
        waiting = models.open_requests(given.get_or_insert((to, rush), [])).keys().sorted()
        home = setup.layout.home(rush.district)
        if not waiting.is_empty() { expected.push("w{to} to w{home}: {waiting}") }
      }
      :merge(district, book) =>
        sent.push("{from.label()} to w{to}: {entries(district, book).sorted()}")
      else => {}
    }
  }

  expect sent.sorted() == expected.sorted()
}

test "whatever the faults, a rush that outlasts them puts all its helpers to work" (seed: Int) {
  var rng = random.new(seed)
  drawn = random_setup(edit rng)

  // Nearly every message gets through in a window this long, so eight of them are plenty.
  window = max(window_length, drawn.faults.timing().patience)
  setup = Setup { ..drawn, layout: Layout { ..drawn.layout, window_length: window } }
  recovered = setup.outages.map(outage => outage.start + outage.length).max() else 0
  start = max(0, recovered - rng.below(3 * window))
  events = random_events(edit rng) + requests("stadium", start, recovered + 8 * window, window / 40)

  var simulation = Simulation(setup, events)
  uses = finish_observed(edit simulation).uses.filter(use => use.rush.district == "stadium")
  helpers = min(setup.policy.helpers, setup.layout.workers - 1)
  expect uses.count(use => use.node is :worker(_)) == helpers
  for id in 0..setup.layout.routers { expect uses.count(use => use.node == :router(id)) == helpers }
}

test "steady rushes don't stay over capacity while there's room for them" (seed: Int) {
  var rng = random.new(seed), events = List<Event>()
  windows = 9
  for number in 0..rng.between(1, 3) {
    gap = [2, 4, 5][rng.below(3)]
    events += requests("d{number}-{rng.below(50)}", start_of(rng.below(2)), start_of(windows), gap)
  }

  capacity = rng.between(10, 25)
  enough = events.count(event => window_at(event.at) == 1).ceil_div(capacity)
  layout = Layout { ..calm.layout, routers: rng.between(1, 2), workers: enough + rng.below(4) }
  if each(false, true) {
    // With these ids, the routers take turns.
    for turn, edit event in events {
      while layout.router_for(event) != turn % layout.routers { event.id += "x" }
    }
  }

  policy = Policy { ..calm.policy, helpers: 1, capacity }
  var simulation = Simulation(Setup { ..calm, layout, policy }, events)
  deliveries = finish_observed(edit simulation).deliveries
  var still_over = List.filled_by(layout.workers, id => id)
  for window in windows - 3..windows {
    taken = deliveries.filter(delivery => window_at(delivery.event.at) == window)

    // Each router shares out its own events, so a worker may get the odd one from each, and more if
    // they have different mixes of the districts.
    allowance =
      layout.routers - 1 + models.unevenness(taken.map(delivery => delivery.event), layout)
    still_over.retain(id => taken.count(delivery => delivery.to == id) > capacity + allowance)
  }

  expect still_over == []
}
