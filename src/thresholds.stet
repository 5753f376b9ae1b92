// Joins the routers' claims to the lead's. Each report is true of its own router's events, so what
// a lead decides from the reports is true of the district's real traffic, over all the routers.
import ./events { District, Event }
import ./layout { Layout, Window }
import ./lead { Lead }
import ./messages { Message }
import ./traffic { Traffic }

// `feeds` has each router's events.
spec fn real_traffic(
  layout: Layout,
  feeds: [List<Event>],
  district: District,
  window: Window,
) -> Int {
  range_list(0, feeds.size).sum(router => layout.traffic(feeds[router], district, window))
}

spec fn holds_true_reports(traffic: Traffic, layout: Layout, feeds: [List<Event>]) -> Bool {
  feeds.size == traffic.routers and every _, report in traffic.reports {
    0 <= report.router < feeds.size and report.is_true_of(layout, feeds[report.router])
  }
}

pub proof fn recruits_only_for_a_real_rush(
  lead: Lead,
  traffic: Traffic,
  feeds: [List<Event>],
  window: Window,
  message: Message,
) {
  require holds_true_reports(traffic, lead.layout, feeds), lead.may_send(message, traffic, window)
  claim if message is :to_worker(_, :recruit(spread)) {
    real_traffic(lead.layout, feeds, spread.district, window) >= lead.policy.high
  }
}

pub proof fn recruits_no_more_than_real_traffic_needs(
  lead: Lead,
  traffic: Traffic,
  feeds: [List<Event>],
  district: District,
  window: Window,
  recruits: Int,
  load: Int,
) {
  require holds_true_reports(traffic, lead.layout, feeds),
    lead.has_use_for(
      recruits,
      traffic.reported_total(district, window),
      load,
      traffic,
      district,
      window,
    )
  claim lead.has_use_for(
    recruits,
    real_traffic(lead.layout, feeds, district, window),
    load,
    traffic,
    district,
    window,
  )
}

pub proof fn withdraws_only_after_real_quiet(
  lead: Lead,
  traffic: Traffic,
  feeds: [List<Event>],
  last: Window,
  message: Message,
) {
  require holds_true_reports(traffic, lead.layout, feeds), lead.may_send(message, traffic, last)
  claim if message is :to_worker(_, :withdraw(spread)) | :to_router(_, :withdraw(spread)) {
    every window: Window {
      if window <= last and (last - window) * lead.layout.window_length < lead.policy.cooldown {
        real_traffic(lead.layout, feeds, spread.district, window) < lead.policy.low
      }
    }
  }
}
