// The rules of a district's lead, which is the one router that recruits and withdraws its helpers.
// It keeps the routers' reports, and at each one it reviews the districts that may be affected.
import ./address { RouterId, WorkerId }
import ./events { District, Millis }
import ./layout { Layout, Window }
import ./messages { Message, WorkerMessage, to_every_router }
import ./meter { Report }
import ./policy { Policy }
import ./rush { Decision, Rush }
import ./sizing { Sizing }
import ./timeline { Timeline }
import ./traffic { Traffic }

pub type Lead {
  id: RouterId,
  pub readonly layout: Layout,
  pub readonly policy: Policy,
  pub readonly patience: Millis,  // A report that's later than this is too old to act on.

  // These are saved.
  pub readonly timeline: Timeline = Timeline(),
  holdups: Map<District, Window> = Map(),  // These only speed up `Policy.has_cooled`.

  // This is lost in a restart.
  pub readonly traffic: Traffic,
}
  claim @traffic.routers == @layout.routers
  claim every method { @layout == old @layout and @policy == old @policy }

// The two differ in nothing but the reports that they hold.
pub spec fn Lead.has_saved_state_of(self, other: Lead) -> Bool {
  @id == other.id
    and @layout == other.layout
    and @policy == other.policy
    and @patience == other.patience
    and identical(@timeline, other.timeline)
    and identical(@holdups, other.holdups)
}

pub spec fn Lead.sizing(self, district: District, window: Window) -> Sizing {
  rush = @timeline.under_way(district)
  Sizing { layout: @layout, policy: @policy, traffic: @traffic, district, window, rush }
}

// The message is an order that the reports call for, about the very district that it names.
pub spec fn Lead.may_send(self, message: Message, window: Window) -> Bool {
  match message {
    :to_worker(_, :recruit(id)) | :to_router(_, :begin(id)) =>
      @traffic.reported_total(id.district, window) >= @policy.high
    :to_worker(_, :withdraw(id)) | :to_router(_, :withdraw(id)) =>
      @policy.shows_cooldown(@layout, @traffic, id.district, window)
    else => false
  }
}

// A rush's newest helpers are each recruited, and every router hears if they're its first. Its
// withdrawal goes to all its helpers and routers.
pub spec fn are_orders_for(messages: [Message], rush: Rush, layout: Layout) -> Bool {
  has_ended = rush.withdrawal is not none
  helpers = if has_ended { rush.helpers } else { rush.last_decision().helpers }
  count = helpers.size
  messages.size
      == count + (if has_ended or rush.recruitments.size == 1 { layout.routers } else { 0 })
    and every at, message in messages {
      match message {
        :to_worker(to, :recruit(id)) => not has_ended and id == rush.id and helpers.get(at) == to
        :to_worker(to, :withdraw(id)) => has_ended and id == rush.id and helpers.get(at) == to
        :to_router(to, :begin(id)) =>
          not has_ended and id == rush.id and at >= count and to == at - count
        :to_router(to, :withdraw(id)) =>
          has_ended and id == rush.id and at >= count and to == at - count
        else => false
      }
    }
}

pub fn Lead.new(id: RouterId, layout: Layout, policy: Policy, patience: Millis) -> Lead {
  Lead { id, layout, policy, patience, traffic: Traffic(layout.routers) }
}

pub fn Lead.restart(edit self) {
  claim @has_saved_state_of(old self) and @traffic.reports.is_empty()

  @traffic = Traffic(@layout.routers)
}

// Keeps the report, and returns the orders that it leads to.
pub fn Lead.receive(edit self, now: Millis, report: Report) -> List<Message> {
  claim every order in result {
    @may_send(order, report.window)
      and now <= (report.window + 1) * @layout.window_length + @patience
  }

  claim every key, held in @traffic.reports {
    identical((old @traffic).reports.get(key), some(held)) or identical(held, report)
  }

  // Each review reads every router's report, so reviewing all the quiet districts would be slow.
  claim before Lead.review(district: reviewed) {
    report.names(reviewed) or (old @timeline).is_under_way(reviewed)
  }

  @traffic.add(report)
  if now > @layout.end_of(report.window) + @patience { return [] }

  // Keep a whole cooldown behind the oldest report that could still be acted on.
  @traffic.forget_before(@layout.window_at(now - @patience) - @policy.quiet_windows(@layout))

  var orders = List<Message>()
  for district in @districts_to_review(report) {
    if @layout.lead(district) == @id { orders += @review(now, district, report.window) }
  }

  orders
}

// The districts for which the report may change something, in the order that they're reviewed.
// That order shows in the output, since it's the order in which their messages are sent, and in
// which rushes that begin together are printed.
fn Lead.districts_to_review(self, report: Report) -> List<District> {
  claim every district in result { report.names(district) or @timeline.is_under_way(district) }

  // First come the report's own districts that have a rush, or are busy enough to begin one.
  under_way = @timeline.districts_under_way
  var districts = report.districts()
  districts.retain(district => {
    under_way.has(district) or @traffic.at_least(district, report.window) >= @policy.high
  })

  // Then come the other rushes, if what the report says of the workers can change their size.
  has_silent_worker = not report.silent.is_empty()
  if has_silent_worker or @policy.capacity is not none {
    districts = Set.of(districts).union(under_way).keys()
  }

  // A silent worker may be serving a district in any router's report. So this is a review of the
  // whole window, and it goes through that window's reports from the first router's.
  if has_silent_worker { @in_order_of_reports(districts, report.window) } else { districts }
}

// Those of the districts that the window's reports name, as they first come, router by router.
// It looks each one up, since reading the reports through would be slow with many quiet districts.
fn Lead.in_order_of_reports(self, districts: [District], window: Window) -> List<District> {
  claim every district in result { districts.has(district) }

  mentions = districts.filter_map(district => (try @first_mention(district, window), copy district))
  mentions.sorted().map(((_, district)) => district)
}

// The first router whose report on the window names the district, and where in `Report.districts`.
fn Lead.first_mention(self, district: District, window: Window) -> (RouterId, Int)? {
  for router in 0..@layout.routers {
    report = @traffic.reports.get((window, router)) else continue
    if report.watched.position(district) is some(at) { return (router, at) }
    if report.estimates.position(district) is some(at) { return (router, report.watched.size + at) }
  }

  none
}

// Looks at a district again, now that a report on `window` has come.
fn Lead.review(edit self, now: Millis, district: District, window: Window) -> List<Message> {
  claim every message in result {
    if message is :to_worker(_, :withdraw(_)) | :to_router(_, :withdraw(_)) {
      (old @policy).shows_cooldown(old @layout, @traffic, district, window)
    }
  }

  claim every message in result { @may_send(message, window) }

  // It doesn't hold back, either: it spreads and folds exactly when the reports call for it.
  claim @timeline.is_under_way(district)
    == if not (old @timeline).is_news(district, window) {
      (old @timeline).is_under_way(district)
    } else if (old @timeline).is_under_way(district) {
      not @policy.shows_cooldown(@layout, @traffic, district, window)
        or @policy.shows_new_traffic(@layout, @traffic, district, window, now)
    } else {
      @traffic.reported_total(district, window) >= @policy.high
        and @policy.helpers > 0
        and any worker in 0..@layout.workers {
          worker != @layout.home(district) and not @traffic.shows_silent(worker, window)
        }
    }

  // It never recruits more than the reported events need.
  claim if result is [:to_worker(_, :recruit(_)), ..] {
    sizing = (old self).sizing(district, window)
    @timeline.latest(district) is some(rush)
      and rush.last_decision().helpers.size <= sizing.shortfall(sizing.reported_demand())
  }

  // It recruits just the shortfall, and a rush keeps all of its helpers until it's withdrawn.
  claim if @timeline.under_way(district) is some(rush) {
    sizing = (old self).sizing(district, window)
    chosen = if result.is_empty() { [] } else { rush.last_decision().helpers }
    is_fixed = (old @timeline).is_under_way(district)
      and @policy.capacity is none
      and @policy.timeout is none
    is_right = if is_fixed or (old @timeline).is_over(district, window) {
      chosen.is_empty()
    } else {
      sizing.is_met_by(chosen)
    }

    is_right and every worker: WorkerId {
      rush.helpers.has(worker) == (sizing.helpers().has(worker) or chosen.has(worker))
    }
  }

  // Each decision is recorded, and sent to all who have to hear of it. Nothing else is sent.
  claim if result.is_empty() {
    identical(@timeline.latest(district), (old @timeline).latest(district))
  } else {
    @timeline.latest(district) is some(rush)
      and rush.id.district == district
      and rush.last_decision().at == now
      and rush.last_decision().window == window
      and are_orders_for(result, rush, @layout)
  }

  // A withdrawal ends the rush that was under way, and a new rush never reuses a term.
  claim if (old @timeline).latest(district) is some(before)
      and @timeline.is_under_way(district) != (old @timeline).is_under_way(district) {
    @timeline.latest(district) is some(rush)
      and if before.withdrawal is none {
        rush.id == before.id
          and rush.helpers == before.helpers
          and rush.last_decision().helpers == before.helpers
      } else {
        rush.id.term == before.id.term + 1
      }
  }

  claim every other: District {
    other == district or identical(@timeline.latest(other), (old @timeline).latest(other))
  }

  claim identical(@traffic, old @traffic)

  // A late report mustn't bring back a rush that's over, or add to the next one.
  if @timeline.is_over(district, window) { return [] }
  under_way = @timeline.find_under_way(district)
  if under_way is some(rush) {
    // Nor may it withdraw the helpers that a newer one recruited.
    if rush.was_staffed_before(window) {
      edit holdup = @holdups.get_or_insert(district, window)
      if @policy.has_cooled(@layout, @traffic, district, window, now, edit holdup) {
        return @withdraw(district, Decision { at: now, window, helpers: rush.helpers })
      }
    }

    if not @policy.can_outgrow_helpers() { return [] }
  }

  sizing = Sizing {
    layout: @layout,
    policy: @policy,
    traffic: @traffic,
    district,
    window,
    rush: under_way,
  }

  chosen = sizing.choose_helpers()
  if chosen.is_empty() { return [] }
  @recruit(district, Decision { at: now, window, helpers: chosen })
}

// Adds to the district's rush, or begins one.
fn Lead.recruit(edit self, district: District, recruitment: Decision) -> List<Message> {
  proved require not @timeline.is_over(district, recruitment.window)

  if @timeline.districts_under_way.has(district) {
    id = @timeline.add_to_rush(district, recruitment)
    return to_helpers(recruitment, :recruit(id))
  }

  id = @timeline.begin_rush(district, recruitment)
  to_helpers(recruitment, :recruit(id)) + to_every_router(@layout, :begin(id))
}

fn Lead.withdraw(edit self, district: District, withdrawal: Decision) -> List<Message> {
  proved require @timeline.is_under_way(district), @timeline.is_news(district, withdrawal.window)

  id = @timeline.end_rush(district, withdrawal)
  to_helpers(withdrawal, :withdraw(id)) + to_every_router(@layout, :withdraw(id))
}

fn to_helpers(decision: Decision, order: WorkerMessage) -> List<Message> {
  decision.helpers.map(worker => Message.to_worker(worker, order))
}
