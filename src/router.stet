// A router's rules. It steers its share of the events, reports each window's traffic to the leads
// of the districts in it, and is itself the lead of some districts.
import ./address { RouterId }
import ./events { District, Event, Millis }
import ./layout { Layout }
import ./lead { Lead }
import ./messages { Message, RouterMessage, WorkerMessage }
import ./meter { Meter, Report }
import ./policy { Policy }
import ./routes { Routes }
import ./traffic { Traffic }

pub type Router {
  id: RouterId,
  layout: Layout,
  policy: Policy,
  patience: Millis,  // A report that's later than this is too old to act on.

  // These are saved.
  routes: Map<District, Routes> = Map(),
  spread_districts: Set<District> = Set(),  // those whose routes have helpers
  pub readonly lead: Lead,

  // These are lost in a restart.
  meter: Meter,
  traffic: Traffic,
}

pub fn Router.new(id: RouterId, layout: Layout, policy: Policy, patience: Millis) -> Router {
  Router {
    id,
    layout,
    policy,
    patience,
    lead: Lead(layout, policy),
    meter: Meter(0, policy.counters, []),
    traffic: Traffic(layout.routers),
  }
}

pub fn Router.restart(edit self, now: Millis) {
  // It has missed part of this window, so it can't vouch for any district until the next.
  @meter = Meter(@layout.window_at(now), @policy.counters, [])
  @traffic = Traffic(@layout.routers)
}

// When the next report is due. An idle router needs no alarm.
pub fn Router.next_report(self) -> Millis? {
  if @meter.has_news() or not @spread_districts.is_empty() {
    @layout.end_of(@meter.window)
  } else {
    none
  }
}

// Reports on the meter's window, if it has ended. Call this before each event or message.
pub fn Router.advance(edit self, now: Millis) -> List<Message> {
  window = @layout.window_at(now)
  if window == @meter.window { return [] }
  report = @meter.report(@id)
  @meter = Meter(window, @policy.counters, @spread_districts.keys())
  leads = Set.of(report.districts().map(district => @layout.lead(district)))
  leads.map(lead => Message.to_router(lead, :report(report)))
}

pub fn Router.route(edit self, event: Event) -> Message {
  (worker, body) = match @routes_of(event.district).steer(event.id) {
    :home => (@layout.home(event.district), WorkerMessage.record(event))
    :helper(helper, term) => (helper, WorkerMessage.help_with(event, term))
  }

  // The backlog after a restart would look like a rush if it were all counted now.
  if @layout.window_at(event.at) == @meter.window { @meter.count(event.district, worker) }
  :to_worker(worker, body)
}

pub fn Router.handle(edit self, now: Millis, message: RouterMessage) -> List<Message> {
  match message {
    :report(report) => return @review(now, report)
    :joined(spread, worker) => {
      @routes_of(spread.district).add_helper(worker, spread.term)
      @update_watch(spread.district)
    }
    :withdraw(spread) => {
      @routes_of(spread.district).end_term(spread.term)
      @update_watch(spread.district)
    }
  }

  []
}

fn Router.routes_of(edit self, district: District) -> edit Routes {
  @routes.get_or_insert(district, Routes())
}

fn Router.update_watch(edit self, district: District) {
  if @routes[district].helpers.is_empty() {
    @spread_districts.swap_remove(district)
  } else {
    @spread_districts.add(district)
  }
}

fn Router.review(edit self, now: Millis, report: Report) -> List<Message> {
  @traffic.add(report)
  if now > @layout.end_of(report.window) + @patience { return [] }

  // Keep a whole cooldown behind the oldest report that could still be acted on.
  @traffic.forget_before(@layout.window_at(now - @patience) - @policy.quiet_windows(@layout))
  var messages = List<Message>()
  for district in report.districts() {
    if @layout.lead(district) == @id {
      messages += @lead.review(now, @traffic, district, report.window)
    }
  }

  messages
}
