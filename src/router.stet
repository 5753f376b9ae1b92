// A router's rules. It steers its share of the events, reports each window's traffic to the leads
// of the districts in it, and passes the reports that it's sent to its own `Lead`.
import ./address { RouterId, WorkerId }
import ./events { District, Event, Millis, RequestId }
import ./layout { Layout, Window }
import ./lead { Lead }
import ./messages { Message, RouterMessage, Term, WorkerMessage }
import ./meter { Meter, Report, Steering, times_steered }
import ./policy { Policy }
import ./routes { Holder, Routes, after_ending }
import ./sharing { Sharing }
import ./waits { Waits }

pub type Router {
  id: RouterId,
  layout: Layout,
  policy: Policy,
  pub readonly lead: Lead,

  // These are saved.
  pub readonly routes: Map<District, Routes> = Map(),
  spread_districts: Set<District> = Set(),  // those whose routes are spread
  reported_through: Window = -1,  // the last window that the meter finished
  given: ProofOnly<List<Event>> = proof_only([]),  // every event, from before any restart too
  steerings: ProofOnly<List<Steering>> = proof_only([]),  // where each of them went

  // These are lost in a restart.
  meter: Meter,
  sharing: Sharing,
}
  // A spread district is watched even if no helper has joined, or its lead could never fold it.
  claim every district: District { @spread_districts.has(district) == @is_spread(district) }

  // The meter has counted all of a watched district's events in its window, and no others.
  claim every district: District {
    if @meter.watches(district) {
      @meter.times_given(district) == @layout.traffic(@given, district, @meter.window)
    } else {
      @meter.times_given(district) <= @layout.traffic(@given, district, @meter.window)
    }
  }
  claim every worker: WorkerId {
    @meter.steered_to(worker) <= times_steered(@steerings, worker, @meter.window)
  }
  claim every event in @given { event.at / @layout.window_length <= @meter.window }
  claim @meter.counters() == @policy.counters
  claim @reported_through < @meter.window
  claim @lead.layout == @layout and @lead.policy == @policy

  // A report stays true, since no event is added to a window that has been reported.
  claim every method { @reported_through >= old @reported_through }
  claim every method {
    every district: District {
      every window: Window {
        if window <= old @reported_through {
          @layout.traffic(@given, district, window) == @layout.traffic(old @given, district, window)
        }
      }
    }
  }
  claim every method except [route] { @given == old @given and @steerings == old @steerings }

  // Only a message can add to the reports that its lead holds.
  claim every method except [handle] {
    @lead.traffic.reports.is_empty() or identical(@lead.traffic, old @lead.traffic)
  }
  claim every method {
    @id == old @id and @layout == old @layout and @policy == old @policy
  }

pub spec fn Router.holder(self, district: District, id: RequestId) -> Holder? {
  routes = @routes.get(district) else return none
  routes.holder(id)
}

pub spec fn Router.is_spread(self, district: District) -> Bool {
  @routes.get(district) is some(routes) and routes.is_spread
}

pub spec fn Router.has_helper(self, district: District, worker: WorkerId) -> Bool {
  @routes.get(district) is some(routes) and routes.helpers.has(worker)
}

pub spec fn Router.term(self, district: District) -> Term { @routes.get(district)?.term else 0 }

pub spec fn Router.has_moved_home(self, district: District, id: RequestId) -> Bool {
  @routes.get(district) is some(routes) and routes.has_moved_home(id)
}

pub spec fn Router.is_stale(self, event: Event) -> Bool {
  event.kind == :request and @has_moved_home(event.district, event.id)
}

// The message takes the event to the worker that the routes name for its request.
pub spec fn Router.is_addressed_to_holder(self, message: Message, event: Event) -> Bool {
  :to_worker(to, body) = message else return false
  match @holder(event.district, event.id) {
    none => false
    some(:home) => to == @layout.home(event.district)
      and if @is_stale(event) {
        body is :stale(sent) and sent == event
      } else {
        body is :record(sent) and sent == event
      }
    some(:helper(helper, term)) =>
      to == helper and body is :help_with(sent, its_term) and sent == event and its_term == term
  }
}

pub fn Router.new(id: RouterId, layout: Layout, policy: Policy, patience: Millis) -> Router {
  Router {
    id,
    layout,
    policy,
    lead: Lead(id, layout, policy, patience),
    meter: Meter(0, policy.counters, []),
    sharing: Sharing(policy.capacity),
  }
}

pub fn Router.restart(edit self, now: Millis) {
  require @layout.window_at(now) >= @meter.window
  claim identical(@routes, old @routes) and @lead.has_saved_state_of(old @lead)
  claim @meter.window == @layout.window_at(now) and @lead.traffic.reports.is_empty()
  claim every district: District { not @meter.watches(district) }

  // It has missed part of this window, so it can't vouch for any district until the next.
  @meter = Meter(@layout.window_at(now), @policy.counters, [])
  @lead.restart()
  @sharing.begin_again()
}

// When the next report is due. An idle router needs no alarm.
pub fn Router.next_report(self) -> Millis? {
  if not @layout.is_fully_fed(@meter.window) { return none }
  if @meter.has_news() or not @spread_districts.is_empty() {
    @layout.end_of(@meter.window)
  } else {
    none
  }
}

// Reports on the meter's window, if it has ended. Call this before each event or message.
pub fn Router.advance(edit self, now: Millis, waits: Waits) -> List<Message> {
  require @layout.window_at(now) >= @meter.window
  claim every message in result {
    message is :to_router(_, :report(report))
      and report.router == @id
      and report.window == @reported_through
      and report.is_true_of(@layout, @given)
      and report.is_true_of_steerings(@steerings)
  }

  // A report names just the workers that were silent at its window's end.
  claim every message in result {
    message is :to_router(_, :report(report)) and every worker: WorkerId {
      report.silent.has(worker) == waits.is_silent(:worker(worker), @layout.end_of(report.window))
    }
  }

  // A lead is only sent its own districts, so it never has to keep the others' counts.
  claim every message in result { is_for_its_lead(@layout, message) }

  // Events that the feed leaves out are never taken for quiet.
  claim if not result.is_empty() and @layout.until is some(until) {
    every left_out: Millis {
      if left_out > until { left_out >= (@reported_through + 1) * @layout.window_length }
    }
  }

  // Each district that was watched is reported to its lead, and each that's spread is watched.
  claim if @meter.window != old @meter.window {
    every district: District {
      @meter.watches(district) == @spread_districts.has(district)
        and if (old @meter).watches(district) and @layout.is_fully_fed(old @meter.window) {
          any message in result {
            message is :to_router(to, :report(report))
              and to == @layout.lead(district)
              and report.watched.has(district)
          }
        }
    }
  }

  claim @meter.window == @layout.window_at(now)
  claim identical(@routes, old @routes) and identical(@lead, old @lead)

  window = @layout.window_at(now)
  if window == @meter.window { return [] }
  report = @meter.report(@id, waits.silent_workers(@layout.end_of(@meter.window)))
  @reported_through = report.window
  @meter = Meter(window, @policy.counters, @spread_districts.keys())
  @sharing.begin_again()
  if @layout.is_fully_fed(report.window) { to_leads(@layout, report) } else { [] }
}

spec fn is_for_its_lead(layout: Layout, message: Message) -> Bool {
  message is :to_router(to, :report(report)) and every district: District {
    if report.watched.has(district) or report.estimates.has(district) {
      to == layout.lead(district)
    }
  }
}

fn to_leads(layout: Layout, report: Report) -> List<Message> {
  claim every message in result {
    is_for_its_lead(layout, message)
      and message is :to_router(_, :report(sent))
      and sent.is_part_of(report)
  }

  claim every district: District {
    if report.watched.has(district) {
      any message in result {
        message is :to_router(to, :report(sent))
          and to == layout.lead(district)
          and sent.watched.has(district)
      }
    }
  }

  by_lead = report.districts().group_by(district => layout.lead(district))
  by_lead.map((lead, districts) => Message.to_router(lead, :report(report.about(districts))))
}

pub fn Router.route(edit self, now: Millis, event: Event, waits: Waits) -> Message {
  // An event can be late, after an outage, but it can't be early or overtake its window's report.
  require @reported_through < @layout.window_at(event.at) <= @meter.window
  claim @given == old @given + [event]
  claim result is :to_worker(worker, _)
    and @steerings == old @steerings + [Steering { worker, window: @layout.window_at(event.at) }]
  claim @is_addressed_to_holder(result, event)

  // Routing an event moves no request, and only a helper that has joined is given a new one.
  claim every district: District {
    every id: RequestId {
      if (old self).holder(district, id) is some(holder) { @holder(district, id) == holder }
    }
  }

  claim every district: District {
    every id: RequestId {
      @has_moved_home(district, id) == (old self).has_moved_home(district, id)
    }
  }

  claim if (old self).holder(event.district, event.id) is none
      and @holder(event.district, event.id) is some(:helper(worker, term)) {
    (old self).has_helper(event.district, worker) and term == (old self).term(event.district)
  }

  // A new request only goes to a silent worker if that's the home, and every helper is silent too.
  claim if (old self).holder(event.district, event.id) is none
      and waits.is_silent(result.receiver(), now) {
    @holder(event.district, event.id) == :home and every worker: WorkerId {
      if @has_helper(event.district, worker) { waits.is_silent(:worker(worker), now) }
    }
  }

  claim every district: District {
    @term(district) == (old self).term(district)
      and @is_spread(district) == (old self).is_spread(district)
      and every worker: WorkerId {
        @has_helper(district, worker) == (old self).has_helper(district, worker)
      }
  }

  home = @layout.home(event.district)
  edit routes = @routes.get_or_insert(event.district, Routes())
  holder = routes.steer(event.id, home, @sharing, other => waits.is_silent(:worker(other), now))
  (worker, body) = match holder {
    :home if event.kind == :request and routes.has_moved_home(event.id) =>
      (home, WorkerMessage.stale(event))
    :home => (home, WorkerMessage.record(event))
    :helper(helper, term) => (helper, WorkerMessage.help_with(event, term))
  }

  // These two counts differ over the backlog after a restart. The meter leaves out events of
  // earlier windows, which would look like a rush to a lead. Sharing counts them, since the
  // worker has to take them now.
  if @layout.window_at(event.at) == @meter.window { @meter.count(event.district, worker) }
  @sharing.count_sent(worker)

  @given = proof_only(@given + [event])
  @steerings = proof_only(@steerings + [Steering { worker, window: @layout.window_at(event.at) }])
  :to_worker(worker, body)
}

// The district's latest term that the message shows to be over.
spec fn ended_term(message: RouterMessage, district: District) -> Int? {
  match message {
    :withdraw(rush) if rush.district == district => rush.term
    :begin(rush) | :joined(rush, _) if rush.district == district => rush.term - 1
    else => none
  }
}

pub fn Router.handle(edit self, now: Millis, message: RouterMessage) -> List<Message> {
  // It only sends what its reports call for, and it only holds reports that it was sent.
  claim every sent in result {
    message is :report(report)
      and @lead.may_send(sent, report.window)
      and now <= (report.window + 1) * @layout.window_length + @lead.patience
  }

  claim every key, held in @lead.traffic.reports {
    identical((old @lead.traffic).reports.get(key), some(held))
      or (message is :report(report) and identical(held, report))
  }

  // A request only moves when its helper's term is shown to be over, and then it moves home.
  claim every district: District {
    every id: RequestId {
      @holder(district, id)
        == if ended_term(message, district) is some(ended) {
          after_ending((old self).holder(district, id), ended)
        } else {
          (old self).holder(district, id)
        }
    }
  }

  // The router remembers each request that has moved, and takes no other for one.
  claim every district: District {
    every id: RequestId {
      @has_moved_home(district, id)
        == ((old self).has_moved_home(district, id)
          or ((old self).holder(district, id) is some(:helper(_, _))
            and @holder(district, id) == :home))
    }
  }

  // A district is spread from when its lead or a helper says so, until its term is over.
  claim every district: District {
    @is_spread(district)
      == (((old self).is_spread(district) and @term(district) == (old self).term(district))
        or (message is :begin(rush) | :joined(rush, _)
          and rush.district == district
          and rush.term == @term(district)))
  }

  // A helper is in use from when it says that it has joined, until its term is shown to be over.
  claim every district: District {
    every worker: WorkerId {
      @has_helper(district, worker)
        == (((old self).has_helper(district, worker)
            and @term(district) == (old self).term(district))
          or (message is :joined(rush, joiner)
            and joiner == worker
            and rush.district == district
            and rush.term == @term(district)))
    }
  }

  claim every district: District {
    @term(district)
      == if ended_term(message, district) is some(ended) {
        max((old self).term(district), ended + 1)
      } else {
        (old self).term(district)
      }
  }

  match message {
    :report(report) => return @lead.receive(now, report)
    :begin(rush) => @change_routes(rush.district, (edit routes) => routes.begin_term(rush.term))
    :joined(rush, worker) =>
      @change_routes(rush.district, (edit routes) => routes.add_helper(worker, rush.term))
    :withdraw(rush) => @change_routes(rush.district, (edit routes) => routes.end_term(rush.term))
  }

  []
}

inline fn Router.change_routes(edit self, district: District, change: fn(edit Routes)) {
  edit routes = @routes.get_or_insert(district, Routes())
  change(edit routes)
  if routes.is_spread {
    @spread_districts.add(district)
  } else {
    @spread_districts.swap_remove(district)
  }
}
