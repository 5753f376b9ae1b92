// The rules of a district's lead, which is the one router that recruits and withdraws its helpers.
import ./address { WorkerId }
import ./events { District, Millis }
import ./layout { Layout, Window }
import ./messages { Message, RushId, to_every_router }
import ./policy { Policy, combined_steered, working }
import ./rush { Decision, Rush }
import ./traffic { Traffic }

pub type Lead {
  pub readonly layout: Layout,
  pub readonly policy: Policy,
  rushes: Map<District, List<Rush>> = Map(),
  pub readonly spread_districts: Set<District> = Set(),
  holdups: Map<District, Window> = Map(),  // These only speed up `Policy.has_cooled`.
}
  // A rush's position is its term, and each one is withdrawn before the next begins.
  claim every district, rushes in @rushes {
    every term, rush in rushes {
      rush.id.district == district
        and rush.id.term == term
        and (term == rushes.size - 1 or rush.withdrawal is not none)
    }
  }

  // A withdrawal's window comes after all that recruited for its rush, and before the next's first.
  claim every _, rushes in @rushes {
    every term, rush in rushes {
      if rush.withdrawal is some(withdrawal) {
        rush.was_staffed_before(withdrawal.window)
          and (term == rushes.size - 1
            or withdrawal.window < rushes[term + 1].first_recruitment().window)
      }
    }
  }
  claim every district: District { @spread_districts.has(district) == @is_spread(district) }
  claim every method { @layout == old @layout and @policy == old @policy }

pub spec fn Lead.latest(self, district: District) -> Rush? { @rushes.get(district)?.last() }

pub spec fn Lead.is_spread(self, district: District) -> Bool {
  @latest(district) is some(rush) and rush.withdrawal is none
}

pub spec fn Lead.helpers(self, district: District) -> [WorkerId] {
  if @latest(district) is some(rush) and rush.withdrawal is none { rush.helpers } else { [] }
}

pub spec fn Lead.earlier_helpers(self, district: District, window: Window) -> [WorkerId] {
  if @latest(district) is some(rush) and rush.withdrawal is none {
    rush.earlier_helpers(window)
  } else {
    []
  }
}

// With this many more helpers, the district has no more working than those events and load need.
pub spec fn Lead.has_use_for(
  self,
  more: Int,
  events: Int,
  load: Int,
  traffic: Traffic,
  district: District,
  window: Window,
) -> Bool {
  working(@layout.home(district), @helpers(district), traffic, window) + more
    <= @policy.workers_needed(events, load)
}

// The window is later than those behind the district's last decisions.
pub spec fn Lead.is_news(self, district: District, window: Window) -> Bool {
  rush = @latest(district) else return true
  withdrawal = rush.withdrawal else return rush.was_staffed_before(window)
  window > withdrawal.window
}

// Whether the window is no later than the one behind the district's last withdrawal.
fn Lead.is_over(self, district: District, window: Window) -> Bool {
  rushes = @rushes.get(district) else return false
  rushes.last_where(rush => rush.withdrawal is not none)?.withdrawal is some(withdrawal)
    and window <= withdrawal.window
}

// The message is an order that the reports call for, about the very district that it names.
pub spec fn Lead.may_send(self, message: Message, traffic: Traffic, window: Window) -> Bool {
  match message {
    :to_worker(_, :recruit(id)) | :to_router(_, :begin(id)) =>
      traffic.reported_total(id.district, window) >= @policy.high
    :to_worker(_, :withdraw(id)) | :to_router(_, :withdraw(id)) =>
      @policy.shows_cooldown(@layout, traffic, id.district, window)
    else => false
  }
}

pub fn Lead.new(layout: Layout, policy: Policy) -> Lead { Lead { layout, policy } }

pub fn Lead.history(self) -> List<Rush> { @rushes.values().flat_map(rushes => rushes) }

// A rush's newest helpers are each recruited, and every router hears if they're its first. Its
// withdrawal goes to all its helpers and routers.
pub spec fn are_orders_for(messages: [Message], rush: Rush, layout: Layout) -> Bool {
  has_ended = rush.withdrawal is not none
  helpers = if has_ended { rush.helpers } else { rush.last_decision().helpers }
  count = helpers.size
  messages.size
      == count + (if has_ended or rush.recruitments.size == 1 { layout.routers } else { 0 })
    and every at, message in messages {
      match message {
        :to_worker(to, :recruit(id)) => not has_ended and id == rush.id and helpers.get(at) == to
        :to_worker(to, :withdraw(id)) => has_ended and id == rush.id and helpers.get(at) == to
        :to_router(to, :begin(id)) =>
          not has_ended and id == rush.id and at >= count and to == at - count
        :to_router(to, :withdraw(id)) =>
          has_ended and id == rush.id and at >= count and to == at - count
        else => false
      }
    }
}

// Looks at a district again, now that a report on `window` has come.
pub fn Lead.review(
  edit self,
  now: Millis,
  traffic: Traffic,
  district: District,
  window: Window,
) -> List<Message> {
  claim every message in result {
    if message is :to_worker(_, :withdraw(_)) | :to_router(_, :withdraw(_)) {
      (old @policy).shows_cooldown(old @layout, traffic, district, window)
    }
  }

  claim every message in result { @may_send(message, traffic, window) }

  // It doesn't hold back, either: it spreads and folds exactly when the reports call for it.
  claim @is_spread(district)
    == if not (old self).is_news(district, window) {
      (old self).is_spread(district)
    } else if (old self).is_spread(district) {
      not @policy.shows_cooldown(@layout, traffic, district, window)
        or @policy.shows_new_traffic(@layout, traffic, district, window, now)
    } else {
      traffic.reported_total(district, window) >= @policy.high
        and @policy.helpers > 0
        and any worker in 0..@layout.workers {
          worker != @layout.home(district) and not traffic.shows_silent(worker, window)
        }
    }

  // It never recruits more than the reported events need.
  claim if result is [:to_worker(_, :recruit(_)), ..] {
    @latest(district) is some(rush)
      and (old self).has_use_for(
        rush.last_decision().helpers.size,
        traffic.reported_total(district, window),
        combined_steered(
          @layout.home(district),
          (old self).earlier_helpers(district, window),
          traffic,
          window,
        ),
        traffic,
        district,
        window,
      )
  }

  // It recruits just the shortfall, and a rush keeps all of its helpers until it's withdrawn.
  claim if @latest(district) is some(rush) and rush.withdrawal is none {
    before = (old self).helpers(district)
    earlier = (old self).earlier_helpers(district, window)
    chosen = if result.is_empty() { [] } else { rush.last_decision().helpers }
    is_fixed =
      (old self).is_spread(district) and @policy.capacity is none and @policy.timeout is none
    is_right = if is_fixed or (old self).is_over(district, window) {
      chosen.is_empty()
    } else {
      @policy.fills_shortfall(@layout, traffic, district, window, before, earlier, chosen)
    }

    is_right and every worker: WorkerId {
      rush.helpers.has(worker) == (before.has(worker) or chosen.has(worker))
    }
  }

  // Each decision is recorded, and sent to all who have to hear of it. Nothing else is sent.
  claim if result.is_empty() {
    identical(@latest(district), (old self).latest(district))
  } else {
    @latest(district) is some(rush)
      and rush.id.district == district
      and rush.last_decision().at == now
      and rush.last_decision().window == window
      and are_orders_for(result, rush, @layout)
  }

  // A withdrawal ends the rush that was under way, and a new rush never reuses a term.
  claim if (old self).latest(district) is some(before)
      and @is_spread(district) != (old self).is_spread(district) {
    @latest(district) is some(rush)
      and if before.withdrawal is none {
        rush.id == before.id
          and rush.helpers == before.helpers
          and rush.last_decision().helpers == before.helpers
      } else {
        rush.id.term == before.id.term + 1
      }
  }

  claim every other: District {
    other == district or identical(@latest(other), (old self).latest(other))
  }

  // A late report mustn't bring back a rush that's over, or add to the next one.
  if @is_over(district, window) { return [] }
  var helpers = List<WorkerId>(), earlier_helpers = List<WorkerId>()
  if @rushes.get(district)?.last() is some(latest) and latest.withdrawal is none {
    // Nor may it withdraw the helpers that a newer one recruited.
    if latest.was_staffed_before(window) {
      edit holdup = @holdups.get_or_insert(district, window)
      if @policy.has_cooled(@layout, traffic, district, window, now, edit holdup) {
        return @withdraw(district, Decision { at: now, window, helpers: latest.helpers })
      }
    }

    if not @policy.can_outgrow_helpers() { return [] }
    helpers = latest.helpers
    earlier_helpers = latest.list_earlier_helpers(window)
  }

  chosen = @policy.choose_helpers(@layout, traffic, district, window, helpers, earlier_helpers)
  if chosen.is_empty() { return [] }
  @recruit(district, Decision { at: now, window, helpers: chosen })
}

// Adds to the district's rush, or begins one.
fn Lead.recruit(edit self, district: District, recruitment: Decision) -> List<Message> {
  proved require not @is_over(district, recruitment.window)

  var notices = List<Message>()
  edit rushes = @rushes.get_or_insert(district, [])
  if edit rushes.last() is some(rush) and rush.withdrawal is none {
    rush.helpers = (rush.helpers + recruitment.helpers).sorted()
    rush.recruitments.push(recruitment)
  } else {
    id = RushId { district, term: rushes.size }
    rushes.push(Rush { id, helpers: recruitment.helpers, recruitments: [recruitment] })
    @spread_districts.add(district)
    notices = to_every_router(@layout, :begin(id))
  }

  current = RushId { district, term: rushes.size - 1 }
  recruitment.helpers.map(worker => Message.to_worker(worker, :recruit(current))) + notices
}

fn Lead.withdraw(edit self, district: District, decision: Decision) -> List<Message> {
  proved require @is_spread(district), @is_news(district, decision.window)

  edit rush = @rushes[district].last() else panic("a district that's spread has a rush")
  rush.withdrawal = decision
  @spread_districts.swap_remove(district)
  rush.helpers.map(worker => Message.to_worker(worker, :withdraw(rush.id)))
    + to_every_router(@layout, :withdraw(rush.id))
}
