import ./events
import ./layout { Positive }
import ./messages
import ./network { Faults, LossPercent }
import ./node { Node }

const alone = Layout { routers: 1, workers: 2, window_length: 100 }
const rules = Policy { high: 10, low: 4, cooldown: 250, helpers: 1, counters: 4 }

fn request(at: Millis) -> Event { Event { at, kind: :request, district: "arena", id: "{at}" } }

// Routes an event while the router isn't waiting for any worker.
fn Router.feed(edit self, event: Event) -> Message { @route(event.at, event, Waits()) }

// A router that has a helper for the arena, at the start of window 1.
fn watching() -> Router {
  var router = Router(0, alone, rules, 20)
  _ = router.handle(0, :joined(messages.RushId { district: "arena", term: 0 }, 1))
  _ = router.advance(100, Waits())
  router
}

// The arena's exact count and its estimate, in the report that's due at `now`.
fn Router.next_counts(edit self, now: Millis) -> (Int?, Int?) {
  [:to_router(0, :report(report))] = @advance(now, Waits()) else panic("one report is due")
  (report.watched.get("arena"), report.estimates.get("arena"))
}

test "a window with a restart in it has no exact count, and a backlog isn't counted later" {
  var router = watching()
  _ = router.feed(request(100))
  router.restart(250)
  for at in [150, 240, 250] { _ = router.feed(request(at)) }
  expect router.next_counts(300) == (none, 2)

  _ = router.feed(request(300))
  expect router.next_counts(400) == (1, none)
}

test "a district is watched from its lead's news, and late news doesn't revive its rush" {
  rush = messages.RushId { district: "arena", term: 0 }
  var router = Router(0, alone, rules, 20)
  _ = router.handle(0, :begin(rush))
  if each(false, true) { router.restart(50) }
  _ = router.advance(100, Waits())
  expect router.feed(request(100)) == :to_worker(alone.home("arena"), :record(request(100)))
  _ = router.handle(110, :withdraw(rush))
  _ = router.handle(120, each(RouterMessage.begin(rush), RouterMessage.joined(rush, 0)))
  expect router.next_counts(200) == (1, none)
  expect router.next_report() is none
}

test "a window is only reported if the feed lasts to its final millisecond" {
  (until, reports) = each((98, 0), (99, 1))
  var router = Router(0, Layout { ..alone, until }, rules, 20)
  _ = router.feed(request(0))
  expect router.advance(100, Waits()).size == reports
}

type Place = arena | docks | hill | park | quay
type FewCounters = Int where 1 <= it <= 5

test "reports have the chosen summary's size and accuracy, after a restart too" (
  places: List<Place>,
  counters: FewCounters,
) {
  var router = Router(0, alone, Policy { ..rules, counters }, 20)
  for start in [0, 100, 200] {
    if start == 200 { router.restart(start) }
    for place in places {
      _ = router.feed(Event { ..request(start), district: place.name })
    }

    var estimates = Map<District, Int>()
    if router.advance(start + 100, Waits()) is [:to_router(_, :report(report))] {
      estimates = report.estimates
    }

    expect estimates.size <= counters
    for place in Place.all {
      shortfall = places.count(seen => seen == place) - (estimates.get(place.name) else 0)
      expect 0 <= shortfall <= places.size / (counters + 1)
    }
  }
}

test "a window's reports grow with its districts, however many leads they go to" {
  var router = Router(0, Layout { ..alone, routers: 100 }, Policy { ..rules, counters: 300 }, 20)
  for number in 0..300 {
    _ = router.feed(Event { ..request(0), district: "suburb{number}" })
  }

  sizes = router.advance(100, Waits()).map(message => {
    :to_router(_, :report(report)) = message else panic("it only sends reports")
    report.districts().size
  })

  expect sizes.sum() == 300
}

// These are the ranges of the command's options.
type RouterCount = Int where 1 <= it <= 1000
type Span = Int where 1 <= it <= 86_400_000

test "whatever the options, all of a cooldown's reports usually come in time to be used" (
  routers: RouterCount,
  window_length: Span,
  cooldown: Span,
  loss: LossPercent,
  max_delay: Span,
) {
  layout = Layout { routers, workers: 2, window_length }
  timing = Faults { loss, repeats: 0, max_delay }.timing()
  lead = Node(:router(0), layout, Policy { ..rules, cooldown }, timing)
  :router(router) = lead.role else panic("it has a router's address")

  tries_in_time = (router.lead.patience - max_delay) / timing.round_trip + 1
  chance_for_one = 1.0 - (F64(loss) / 100.0).pow(F64(tries_in_time))
  expect chance_for_one.pow(F64(routers * cooldown.ceil_div(window_length))) > 0.5
}

// A router whose two workers are the arena's home, w1, and its helper, w0.
fn sharing(policy: Policy) -> Router {
  var router = Router(0, alone, policy, 20)
  _ = router.handle(0, :joined(messages.RushId { district: "arena", term: 0 }, 0))
  router
}

fn Router.receivers(edit self, times: [Millis]) -> List<Text> {
  times.map(at => @feed(request(at)).receiver().label())
}

test "with a capacity, new requests make up for all that a worker was sent in this window" {
  var router = sharing(Policy { ..rules, capacity: 5 })
  neighbor = try Place.all.first_where(place => alone.home(place.name) == 0)
  for at in 0..3 {
    _ = router.feed(Event { ..request(at), district: neighbor.name })
  }

  expect router.receivers([3, 4, 5, 6, 7]) == ["w1", "w1", "w1", "w0", "w1"]

  // These follow their requests, and don't count in the next window.
  expect router.receivers([3, 4, 5]) == ["w1", "w1", "w1"]
  _ = router.advance(100, Waits())
  expect router.receivers([100, 101]) == ["w0", "w1"]
}

test "a backlog counts among the events that were sent in this window" {
  var router = sharing(Policy { ..rules, capacity: 5 })
  expect router.receivers([0, 0, 0]) == ["w0", "w0", "w0"]
  router.restart(250)
  expect router.receivers([0, 0, 150, 151, 250]) == ["w0", "w0", "w1", "w1", "w0"]
}

test "a silent helper gets no new requests, but keeps those that it holds" {
  var router = sharing(rules), waits = Waits(30)
  waits.add_letter(0, :worker(0))
  receivers = [(29, "a"), (30, "b"), (30, "c"), (31, "a"), (32, "d")].map(((at, id)) => {
    router.route(at, Event { ..request(at), id }, waits).receiver().label()
  })

  expect receivers == ["w0", "w1", "w1", "w0", "w1"]
}

test "a report names the workers that are silent at the window's end, and no routers" {
  (timeout, silent) = each<(Positive?, List<WorkerId>)>((none, []), (30, [0]), (29, [0, 1]))
  var router = Router(0, alone, rules, 20), waits = Waits(timeout)
  waits.add_letter(0, :router(1))
  waits.add_letter(70, :worker(0))
  waits.add_letter(71, :worker(1))
  _ = router.feed(request(0))
  expect router.advance(100, waits) is [:to_router(_, :report(report))] and report.silent == silent
}

test "a request is stale once the term of the helper that had its id is over" {
  var router = watching()
  (helped, kept) = (request(100), request(101))
  home = alone.home("arena")
  first = Event { ..helped, kind: each(events.Kind.all) }
  expect router.feed(first) == :to_worker(1, :help_with(first, 0))
  expect router.feed(kept) == :to_worker(home, :record(kept))
  expect router.feed(helped) == :to_worker(1, :help_with(helped, 0))

  // The withdrawal ends the term, and so does news of the next.
  rush = messages.RushId { district: "arena", term: 0 }
  next = messages.RushId { ..rush, term: 1 }
  _ = router.handle(110, each(RouterMessage.withdraw(rush), RouterMessage.joined(next, 1)))
  if each(false, true) { router.restart(120) }
  expect router.feed(helped) == :to_worker(home, :stale(helped))
  for event in [kept, Event { ..helped, kind: :cancel }, Event { ..helped, kind: :pickup }] {
    expect router.feed(event) == :to_worker(home, :record(event))
  }
}
