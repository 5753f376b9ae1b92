// The rules of a district's lead, which is the one router that recruits and withdraws its helpers.
// It keeps the routers' reports, and at each one it reviews the districts that may be affected.
import ./address { RouterId }
import ./events { District, Millis }
import ./layout { Layout, Window }
import ./messages { Message, WorkerMessage, to_every_router }
import ./meter { Report }
import ./policy { Policy }
import ./review_rules { Review }
import ./rush { Decision, Rush }
import ./sizing { Sizing }
import ./timeline { Timeline }
import ./traffic { Traffic }

pub type Lead {
  id: RouterId,
  pub readonly layout: Layout,
  pub readonly policy: Policy,
  pub readonly patience: Millis,  // A report that's later than this is too old to act on.

  // These are saved.
  pub readonly timeline: Timeline = Timeline(),
  holdups: Map<District, Window> = Map(),  // These only speed up `Policy.has_cooled`.

  // This is lost in a restart.
  pub readonly traffic: Traffic,
}
  claim @traffic.routers == @layout.routers
  claim every method { @layout == old @layout and @policy == old @policy }

// The two differ in nothing but the reports that they hold.
pub spec fn Lead.has_saved_state_of(self, other: Lead) -> Bool {
  @id == other.id
    and @layout == other.layout
    and @policy == other.policy
    and @patience == other.patience
    and identical(@timeline, other.timeline)
    and identical(@holdups, other.holdups)
}

// The message is an order that the reports call for, about the very district that it names.
pub spec fn Lead.may_send(self, message: Message, window: Window) -> Bool {
  match message {
    :to_worker(_, :recruit(id)) | :to_router(_, :begin(id)) =>
      @traffic.reported_total(id.district, window) >= @policy.high
    :to_worker(_, :withdraw(id)) | :to_router(_, :withdraw(id)) =>
      @policy.shows_cooldown(@layout, @traffic, id.district, window)
    else => false
  }
}

pub fn Lead.new(id: RouterId, layout: Layout, policy: Policy, patience: Millis) -> Lead {
  Lead { id, layout, policy, patience, traffic: Traffic(layout.routers) }
}

pub fn Lead.restart(edit self) {
  claim @has_saved_state_of(old self) and @traffic.reports.is_empty()

  @traffic = Traffic(@layout.routers)
}

// Keeps the report, and returns the orders that it leads to.
pub fn Lead.receive(edit self, now: Millis, report: Report) -> List<Message> {
  claim every order in result {
    @may_send(order, report.window)
      and now <= (report.window + 1) * @layout.window_length + @patience
  }

  claim every key, held in @traffic.reports {
    identical((old @traffic).reports.get(key), some(held)) or identical(held, report)
  }

  // Each review reads every router's report, so reviewing all the quiet districts would be slow.
  claim before Lead.review(district: reviewed) {
    report.names(reviewed) or (old @timeline).is_under_way(reviewed)
  }

  @traffic.add(report)
  if now > @layout.end_of(report.window) + @patience { return [] }

  // Keep a whole cooldown behind the oldest report that could still be acted on.
  @traffic.forget_before(@layout.window_at(now - @patience) - @policy.quiet_windows(@layout))

  var orders = List<Message>()
  for district in @districts_to_review(report) {
    if @layout.lead(district) == @id { orders += @review(now, district, report.window) }
  }

  orders
}

// The districts for which the report may change something, in the order that they're reviewed.
// That order shows in the output, since it's the order in which their messages are sent, and in
// which rushes that begin together are printed.
fn Lead.districts_to_review(self, report: Report) -> List<District> {
  claim every district in result { report.names(district) or @timeline.is_under_way(district) }

  // First come the report's own districts that have a rush, or are busy enough to begin one.
  under_way = @timeline.districts_under_way
  var districts = report.districts()
  districts.retain(district => {
    under_way.has(district) or @traffic.at_least(district, report.window) >= @policy.high
  })

  // Then come the other rushes, if what the report says of the workers can change their size.
  has_silent_worker = not report.silent.is_empty()
  if has_silent_worker or @policy.capacity is not none {
    districts = Set.of(districts).union(under_way).keys()
  }

  // A silent worker may be serving a district in any router's report. So this is a review of the
  // whole window, and it goes through that window's reports from the first router's.
  if has_silent_worker { @in_order_of_reports(districts, report.window) } else { districts }
}

// Those of the districts that the window's reports name, as they first come, router by router.
// It looks each one up, since reading the reports through would be slow with many quiet districts.
fn Lead.in_order_of_reports(self, districts: [District], window: Window) -> List<District> {
  claim every district in result { districts.has(district) }

  mentions = districts.filter_map(district => (try @first_mention(district, window), copy district))
  mentions.sorted().map(((_, district)) => district)
}

// The first router whose report on the window names the district, and where in `Report.districts`.
fn Lead.first_mention(self, district: District, window: Window) -> (RouterId, Int)? {
  for router in 0..@layout.routers {
    report = @traffic.reports.get((window, router)) else continue
    if report.watched.position(district) is some(at) { return (router, at) }
    if report.estimates.position(district) is some(at) { return (router, report.watched.size + at) }
  }

  none
}

// Looks at a district again, now that a report on `window` has come.
fn Lead.review(edit self, now: Millis, district: District, window: Window) -> List<Message> {
  spec review = Review { lead: old self, now, district, window }

  claim every order in result { @may_send(order, window) }
  claim review.spreads_and_folds_just_when_called_for(@timeline)
  claim review.never_recruits_beyond_need(@timeline, result)
  claim review.fills_the_shortfall(@timeline, result)
  claim review.keeps_its_helpers(@timeline, result)
  claim review.sends_what_it_records(@timeline, result)
  claim review.withdraws_the_whole_rush(@timeline)
  claim review.gives_a_new_rush_the_next_term(@timeline)
  claim review.leaves_other_districts_alone(@timeline)
  claim identical(@traffic, old @traffic)

  // A late report mustn't bring back a rush that's over, or add to the next one.
  if @timeline.is_over(district, window) { return [] }
  under_way = @timeline.find_under_way(district)
  if under_way is some(rush) {
    // Nor may it withdraw the helpers that a newer one recruited.
    if rush.was_staffed_before(window) {
      edit holdup = @holdups.get_or_insert(district, window)
      if @policy.has_cooled(@layout, @traffic, district, window, now, edit holdup) {
        return @withdraw(district, Decision { at: now, window, helpers: rush.helpers })
      }
    }

    if not @policy.can_outgrow_helpers() { return [] }
  }

  sizing = Sizing {
    layout: @layout,
    policy: @policy,
    traffic: @traffic,
    district,
    window,
    rush: under_way,
  }

  chosen = sizing.choose_helpers()
  if chosen.is_empty() { return [] }
  @recruit(district, Decision { at: now, window, helpers: chosen })
}

// Adds to the district's rush, or begins one.
fn Lead.recruit(edit self, district: District, recruitment: Decision) -> List<Message> {
  proved require not @timeline.is_over(district, recruitment.window)

  if @timeline.districts_under_way.has(district) {
    id = @timeline.add_to_rush(district, recruitment)
    return to_helpers(recruitment, :recruit(id))
  }

  id = @timeline.begin_rush(district, recruitment)
  to_helpers(recruitment, :recruit(id)) + to_every_router(@layout, :begin(id))
}

fn Lead.withdraw(edit self, district: District, withdrawal: Decision) -> List<Message> {
  proved require @timeline.is_under_way(district), @timeline.is_news(district, withdrawal.window)

  id = @timeline.end_rush(district, withdrawal)
  to_helpers(withdrawal, :withdraw(id)) + to_every_router(@layout, :withdraw(id))
}

fn to_helpers(decision: Decision, order: WorkerMessage) -> List<Message> {
  decision.helpers.map(worker => Message.to_worker(worker, order))
}
