// The rules of a district's lead, which is the one router that recruits and withdraws its helpers.
import ./address { WorkerId }
import ./events { District, Millis }
import ./layout { Layout, Window }
import ./messages { Message, Spread, to_every_router }
import ./policy { Policy }
import ./traffic { Traffic }

// When something was decided, and the window whose traffic decided it.
pub data Decision { at: Millis, window: Window }

pub data Rush {
  spread: Spread,
  helpers: List<WorkerId>,
  recruited: Decision,
  withdrawn: Decision? = none,
}

pub type Lead {
  pub readonly layout: Layout,
  pub readonly policy: Policy,
  rushes: Map<District, List<Rush>> = Map(),
  holdups: Map<District, Window> = Map(),  // These only speed up `Policy.has_cooled`.
}
  // A rush's position is its term, and each one is withdrawn before the next begins.
  claim every district, rushes in @rushes {
    every term, rush in rushes {
      rush.spread.district == district
        and rush.spread.term == term
        and (term == rushes.size - 1 or rush.withdrawn is not none)
    }
  }
  claim every method { @layout == old @layout and @policy == old @policy }

pub spec fn Lead.latest(self, district: District) -> Rush? { @rushes.get(district)?.last() }

pub spec fn Lead.is_spread(self, district: District) -> Bool {
  @latest(district) is some(rush) and rush.withdrawn is none
}

// The window is later than the one behind the district's last decision.
pub spec fn Lead.is_news(self, district: District, window: Window) -> Bool {
  rush = @latest(district) else return true
  window > (rush.withdrawn else rush.recruited).window
}

// The message is an order that the reports call for, about the very district that it names.
pub spec fn Lead.may_send(self, message: Message, traffic: Traffic, window: Window) -> Bool {
  match message {
    :to_worker(_, :recruit(spread)) =>
      traffic.reported_total(spread.district, window) >= @policy.high
    :to_worker(_, :withdraw(spread)) | :to_router(_, :withdraw(spread)) =>
      @policy.shows_cooldown(@layout, traffic, spread.district, window)
    else => false
  }
}

pub fn Lead.new(layout: Layout, policy: Policy) -> Lead { Lead { layout, policy } }

pub fn Lead.history(self) -> List<Rush> { @rushes.values().flat_map(rushes => rushes) }

// A new rush's helpers are each recruited. Its withdrawal goes to each of them and to every router.
pub spec fn are_orders_for(messages: [Message], rush: Rush, layout: Layout) -> Bool {
  count = rush.helpers.size
  is_over = rush.withdrawn is not none
  messages.size == count + (if is_over { layout.routers } else { 0 })
    and every at, message in messages {
      match message {
        :to_worker(to, :recruit(spread)) =>
          not is_over and spread == rush.spread and rush.helpers.get(at) == to
        :to_worker(to, :withdraw(spread)) =>
          is_over and spread == rush.spread and rush.helpers.get(at) == to
        :to_router(to, :withdraw(spread)) =>
          is_over and spread == rush.spread and at >= count and to == at - count
        else => false
      }
    }
}

// Looks at a district again, now that a report on `window` has come.
pub fn Lead.review(
  edit self,
  now: Millis,
  traffic: Traffic,
  district: District,
  window: Window,
) -> List<Message> {
  claim every message in result {
    if message is :to_worker(_, :withdraw(_)) | :to_router(_, :withdraw(_)) {
      (old @policy).shows_cooldown(old @layout, traffic, district, window)
    }
  }

  claim every message in result { @may_send(message, traffic, window) }

  // It doesn't hold back, either: it spreads and folds exactly when the reports call for it.
  claim @is_spread(district)
    == if not (old self).is_news(district, window) {
      (old self).is_spread(district)
    } else if (old self).is_spread(district) {
      not @policy.shows_cooldown(@layout, traffic, district, window)
        or @policy.shows_new_traffic(@layout, traffic, district, window, now)
    } else {
      traffic.reported_total(district, window) >= @policy.high
        and @policy.helpers > 0
        and @layout.workers > 1
    }

  // Each decision is recorded, and sent to all who have to hear of it. Nothing else is sent.
  claim if @is_spread(district) == (old self).is_spread(district) {
    result.is_empty() and identical(@latest(district), (old self).latest(district))
  } else {
    @latest(district) is some(rush)
      and rush.spread.district == district
      and (rush.withdrawn else rush.recruited) == Decision { at: now, window }
      and are_orders_for(result, rush, @layout)
  }

  // A withdrawal ends the rush that was under way, and a new rush never reuses a term.
  claim if (old self).latest(district) is some(before)
      and @is_spread(district) != (old self).is_spread(district) {
    @latest(district) is some(rush)
      and if before.withdrawn is none {
        rush.spread == before.spread and rush.helpers == before.helpers
      } else {
        rush.spread.term == before.spread.term + 1
      }
  }

  claim every other: District {
    other == district or identical(@latest(other), (old self).latest(other))
  }

  decision = Decision { at: now, window }
  if @rushes.get(district)?.last() is some(latest) {
    // A late report mustn't undo what a newer one decided.
    if window <= (latest.withdrawn else latest.recruited).window { return [] }
    if latest.withdrawn is none {
      edit holdup = @holdups.get_or_insert(district, window)
      if not @policy.has_cooled(@layout, traffic, district, window, now, edit holdup) { return [] }
      return @withdraw(district, decision)
    }
  }

  if traffic.at_least(district, window) < @policy.high { return [] }
  @recruit(district, @policy.choose_helpers(@layout, traffic, district, window), decision)
}

fn Lead.recruit(
  edit self,
  district: District,
  helpers: List<WorkerId>,
  decision: Decision,
) -> List<Message> {
  proved require not @is_spread(district)

  if helpers.is_empty() { return [] }
  edit rushes = @rushes.get_or_insert(district, [])
  spread = Spread { district, term: rushes.size }
  rushes.push(Rush { spread, helpers, recruited: decision })
  helpers.map(worker => Message.to_worker(worker, :recruit(spread)))
}

fn Lead.withdraw(edit self, district: District, decision: Decision) -> List<Message> {
  proved require @is_spread(district)

  edit rush = @rushes[district].last() else panic("a district that's spread has a rush")
  rush.withdrawn = decision
  rush.helpers.map(worker => Message.to_worker(worker, :withdraw(rush.spread)))
    + to_every_router(@layout, :withdraw(rush.spread))
}
