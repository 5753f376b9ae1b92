// Slow, plain answers for the simulation's tests. They ask the program where a district or a
// request belongs, but share none of its rules, not even its arithmetic of windows.
import /src/events { District, Event, Millis, RequestId }
import /src/layout { Layout }
import /src/policy { Policy }
import /src/rush { Rush }
import ./generators { window_length }
import ./observer { Observer }

pub fn window_at(time: Millis) -> Int { time / window_length }
pub fn start_of(window: Int) -> Millis { window * window_length }
pub fn end_of(window: Int) -> Millis { start_of(window + 1) }

// The requests that haven't been canceled or picked up.
pub fn open_requests(events: [Event]) -> Set<(District, RequestId)> {
  ended =
    Set.of(events.filter(event => event.kind != :request).map(event => (event.district, event.id)))
  asked =
    Set.of(events.filter(event => event.kind == :request).map(event => (event.district, event.id)))
  asked.difference(ended)
}

// The spec's count: a district's open requests.
pub fn true_counts(events: [Event]) -> Map<District, Int> {
  var counts = Map.of(events, event => (event.district, 0))
  for request in open_requests(events) { counts.increment(request.0) }
  counts
}

pub fn waiting_at_home(events: [Event], layout: Layout, id: Int) -> Int {
  true_counts(events.filter(event => layout.home(event.district) == id)).values().sum()
}

pub fn true_traffic(events: [Event], district: Str, window: Int) -> Int {
  events.count(event => event.district == district and window_at(event.at) == window)
}

pub fn first_rush(events: [Event], district: Str, first: Int, policy: Policy) -> Int? {
  last = window_at(try events.map(event => event.at).max())
  for window in first..last + 1 {
    if true_traffic(events, district, window) >= policy.high { return window }
  }

  none
}

// The first window that ends a whole cooldown of quiet, counting from the window `first`.
pub fn first_cooled(events: [Event], district: Str, first: Int, policy: Policy) -> Int {
  var quiet_for = 0, window = first
  loop {
    quiet_for = if true_traffic(events, district, window) < policy.low {
      quiet_for + window_length
    } else {
      0
    }

    if quiet_for >= policy.cooldown { return window }
    window += 1
  }
}

// When a flawless cluster's routers start and stop using each set of a district's helpers.
pub fn modeled_uses(events: [Event], district: Str, policy: Policy) -> List<(Millis, Millis?)> {
  var times = List<(Millis, Millis?)>(), next_window = 0
  while first_rush(events, district, next_window, policy) is some(rush) {
    // The helpers join just after the next window begins, so the one after is the first watched.
    next_window = first_cooled(events, district, rush + 2, policy) + 1

    // Starting takes a report, an order and the helper's answer. Stopping takes the first two.
    times.push((end_of(rush) + 3, start_of(next_window) + 2))
  }

  times
}

// A district's size, counting the home, for its own traffic in a window and its workers' events.
pub fn true_need(traffic: Int, steered: Int, policy: Policy) -> Int {
  if traffic < policy.high { return 0 }
  var workers = 1 + policy.helpers
  while policy.capacity is some(capacity) and workers * capacity < max(traffic, steered) {
    workers += 1
  }

  workers
}

// The window's events, of any district, that went to the rush's home or to the helpers of its
// earlier windows. They only count if their router sent the lead a report on that window.
pub fn true_steered(observer: Observer, layout: Layout, rush: Rush, window: Int) -> Int {
  district = rush.id.district
  earlier = rush.recruitments.filter(recruitment => recruitment.window < window)
  workers = [layout.home(district)] + earlier.flat_map(recruitment => recruitment.helpers)
  routers = observer.reporters(layout.lead(district), window)
  observer.deliveries.count(delivery => {
    window_at(delivery.event.at) == window
      and routers.has(delivery.from)
      and workers.has(delivery.to)
  })
}

// How many events would have to change router, for each to have an equal part of every district.
pub fn unevenness(events: [Event], layout: Layout) -> Int {
  events.group_by(event => event.district).values().sum(own => {
    parts = own.group_by(event => layout.router_for(event)).values()
    parts.sum(part => max(0, part.size - own.size.ceil_div(layout.routers)))
  })
}

pub fn most_in_a_window(times: [Millis]) -> Int {
  times.group_by(time => window_at(time)).map((_, group) => group.size).max() else 0
}

pub fn windows_over(times: [Millis], policy: Policy) -> Int? {
  capacity = try policy.capacity
  times.group_by(time => window_at(time)).count((_, group) => group.size > capacity)
}
