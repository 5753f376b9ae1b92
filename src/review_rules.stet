// What a lead has to do when it reviews one district. `Lead.review` is proved to keep these rules.
import ./address { WorkerId }
import ./events { District, Millis }
import ./layout { Layout, Window }
import ./lead { Lead }
import ./messages { Message }
import ./rush { Rush }
import ./sizing { Sizing }
import ./timeline { Timeline }

// `lead` is as the review finds it. In the rules, `after` is the timeline that the review leaves,
// and `orders` is what it sends.
pub spec data Review { lead: Lead, now: Millis, district: District, window: Window }

spec fn Review.sizing(self) -> Sizing {
  Sizing {
    layout: @lead.layout,
    policy: @lead.policy,
    traffic: @lead.traffic,
    district: @district,
    window: @window,
    rush: @lead.timeline.under_way(@district),
  }
}

// The reports reach the upper threshold, and there's a helper to be had.
spec fn Review.calls_for_spreading(self) -> Bool {
  @lead.traffic.reported_total(@district, @window) >= @lead.policy.high
    and @lead.policy.helpers > 0
    and any worker in 0..@lead.layout.workers {
      worker != @lead.layout.home(@district) and not @lead.traffic.shows_silent(worker, @window)
    }
}

spec fn Review.calls_for_folding(self) -> Bool {
  @lead.policy.shows_cooldown(@lead.layout, @lead.traffic, @district, @window)
    and not @lead.policy.shows_new_traffic(@lead.layout, @lead.traffic, @district, @window, @now)
}

// A report from before the last withdrawal recruits nobody, and only two options let a rush grow.
spec fn Review.may_recruit(self) -> Bool {
  can_grow = @lead.policy.capacity is not none or @lead.policy.timeout is not none
  not @lead.timeline.is_over(@district, @window)
    and (can_grow or not @lead.timeline.is_under_way(@district))
}

pub spec fn Review.spreads_and_folds_just_when_called_for(self, after: Timeline) -> Bool {
  was_under_way = @lead.timeline.is_under_way(@district)
  after.is_under_way(@district)
    == if not @lead.timeline.is_news(@district, @window) {
      was_under_way
    } else if was_under_way {
      not @calls_for_folding()
    } else {
      @calls_for_spreading()
    }
}

pub spec fn Review.never_recruits_beyond_need(self, after: Timeline, orders: [Message]) -> Bool {
  sizing = @sizing()
  if orders is [:to_worker(_, :recruit(_)), ..] {
    after.latest(@district) is some(rush)
      and rush.last_decision().helpers.size <= sizing.shortfall(sizing.reported_demand())
  }
}

pub spec fn Review.fills_the_shortfall(self, after: Timeline, orders: [Message]) -> Bool {
  rush = after.under_way(@district) else return true
  chosen = new_helpers(rush, orders)
  if @may_recruit() { @sizing().is_met_by(chosen) } else { chosen.is_empty() }
}

// Until it's withdrawn, a rush has all the helpers that it had, and the new ones, and no others.
pub spec fn Review.keeps_its_helpers(self, after: Timeline, orders: [Message]) -> Bool {
  rush = after.under_way(@district) else return true
  every worker: WorkerId {
    rush.helpers.has(worker)
      == (@sizing().helpers().has(worker) or new_helpers(rush, orders).has(worker))
  }
}

spec fn new_helpers(rush: Rush, orders: [Message]) -> [WorkerId] {
  if orders.is_empty() { [] } else { rush.last_decision().helpers }
}

// Each decision is recorded, and sent to all who have to hear of it. Nothing else is sent.
pub spec fn Review.sends_what_it_records(self, after: Timeline, orders: [Message]) -> Bool {
  if orders.is_empty() {
    identical(after.latest(@district), @lead.timeline.latest(@district))
  } else {
    after.latest(@district) is some(rush)
      and rush.id.district == @district
      and rush.last_decision().at == @now
      and rush.last_decision().window == @window
      and are_orders_for(orders, rush, @lead.layout)
  }
}

// A rush's newest helpers are each recruited, and every router hears if they're its first. Its
// withdrawal goes to all its helpers and routers.
spec fn are_orders_for(orders: [Message], rush: Rush, layout: Layout) -> Bool {
  has_ended = rush.withdrawal is not none
  helpers = if has_ended { rush.helpers } else { rush.last_decision().helpers }
  count = helpers.size
  routers_told = if has_ended or rush.recruitments.size == 1 { layout.routers } else { 0 }
  orders.size == count + routers_told and every at, order in orders {
    match order {
      :to_worker(to, :recruit(id)) => not has_ended and id == rush.id and helpers.get(at) == to
      :to_worker(to, :withdraw(id)) => has_ended and id == rush.id and helpers.get(at) == to
      :to_router(to, :begin(id)) =>
        not has_ended and id == rush.id and at >= count and to == at - count
      :to_router(to, :withdraw(id)) =>
        has_ended and id == rush.id and at >= count and to == at - count
      else => false
    }
  }
}

pub spec fn Review.withdraws_the_whole_rush(self, after: Timeline) -> Bool {
  if @lead.timeline.under_way(@district) is some(before) and not after.is_under_way(@district) {
    after.latest(@district) is some(rush)
      and rush.id == before.id
      and rush.helpers == before.helpers
      and rush.last_decision().helpers == before.helpers
  }
}

pub spec fn Review.gives_a_new_rush_the_next_term(self, after: Timeline) -> Bool {
  previous = @lead.timeline.latest(@district) else return true
  if not @lead.timeline.is_under_way(@district) and after.under_way(@district) is some(rush) {
    rush.id.term == previous.id.term + 1
  }
}

pub spec fn Review.leaves_other_districts_alone(self, after: Timeline) -> Bool {
  every other: District {
    other == @district or identical(after.latest(other), @lead.timeline.latest(other))
  }
}
