// Joins the routers' claims to the lead's. Each report is true of its own router's events, so what
// a lead decides from the reports is true of the district's real traffic, over all the routers.
import ./address { WorkerId }
import ./events { District, Event }
import ./layout { Layout, Window }
import ./lead { Lead }
import ./messages { Message }
import ./meter { Steering, times_steered }
import ./sizing { Demand, Sizing }
import ./traffic { Traffic }

// `feeds` has each router's events.
spec fn real_traffic(
  layout: Layout,
  feeds: [List<Event>],
  district: District,
  window: Window,
) -> Int {
  range_list(0, feeds.size).sum(router => layout.traffic(feeds[router], district, window))
}

spec fn holds_true_reports(traffic: Traffic, layout: Layout, feeds: [List<Event>]) -> Bool {
  feeds.size == traffic.routers and every _, report in traffic.reports {
    0 <= report.router < feeds.size and report.is_true_of(layout, feeds[report.router])
  }
}

pub proof fn recruits_only_for_a_real_rush(
  lead: Lead,
  feeds: [List<Event>],
  window: Window,
  message: Message,
) {
  require holds_true_reports(lead.traffic, lead.layout, feeds), lead.may_send(message, window)
  claim if message is :to_worker(_, :recruit(rush)) {
    real_traffic(lead.layout, feeds, rush.district, window) >= lead.policy.high
  }
}

// `steerings` has where each router sent its events.
spec fn real_steered(steerings: [List<Steering>], worker: WorkerId, window: Window) -> Int {
  range_list(0, steerings.size).sum(router => times_steered(steerings[router], worker, window))
}

spec fn holds_true_steering(traffic: Traffic, steerings: [List<Steering>]) -> Bool {
  steerings.size == traffic.routers and every _, report in traffic.reports {
    0 <= report.router < steerings.size and report.is_true_of_steerings(steerings[report.router])
  }
}

spec fn real_demand(sizing: Sizing, feeds: [List<Event>], steerings: [List<Steering>]) -> Demand {
  Demand {
    traffic: real_traffic(sizing.layout, feeds, sizing.district, sizing.window),
    steered: real_steered(steerings, sizing.home(), sizing.window)
      + sizing.earlier_helpers().sum(worker => real_steered(steerings, worker, sizing.window)),
  }
}

// A lead recruits no more than the reported shortfall, which is no more than the real one.
pub proof fn recruits_no_more_than_real_events_need(
  sizing: Sizing,
  feeds: [List<Event>],
  steerings: [List<Steering>],
) {
  spec traffic = sizing.traffic
  spec window = sizing.window
  spec reported = sizing.reported_demand()
  spec real = real_demand(sizing, feeds, steerings)

  require holds_true_reports(traffic, sizing.layout, feeds), holds_true_steering(traffic, steerings)

  claim sizing.shortfall(reported) <= sizing.shortfall(real)

  prove reported.traffic <= real.traffic
  prove every worker: WorkerId {
    traffic.reported_steered(worker, window) <= real_steered(steerings, worker, window)
  } by {
    sum_le(
      range_list(0, traffic.routers),
      router => traffic.reports.get((window, router))?.steered.get(worker) else 0,
      router => times_steered(steerings[router], worker, window),
    )
  }

  sum_le(
    sizing.earlier_helpers(),
    worker => traffic.reported_steered(worker, window),
    worker => real_steered(steerings, worker, window),
  )
}

pub proof fn withdraws_only_after_real_quiet(
  lead: Lead,
  feeds: [List<Event>],
  last: Window,
  message: Message,
) {
  require holds_true_reports(lead.traffic, lead.layout, feeds), lead.may_send(message, last)
  claim if message is :to_worker(_, :withdraw(rush)) | :to_router(_, :withdraw(rush)) {
    every window: Window {
      if window <= last and (last - window) * lead.layout.window_length < lead.policy.cooldown {
        real_traffic(lead.layout, feeds, rush.district, window) < lead.policy.low
      }
    }
  }
}
