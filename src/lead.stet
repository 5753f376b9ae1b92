// The rules of a district's lead, which is the one router that recruits and withdraws its helpers.
import ./address { WorkerId }
import ./events { District, Millis }
import ./layout { Layout, Window }
import ./messages { Message, Spread, to_every_router }
import ./policy { Policy }
import ./traffic { Traffic }

// When something was decided, and the window whose traffic decided it.
pub data Decision { at: Millis, window: Window }

pub data Rush {
  spread: Spread,
  helpers: List<WorkerId>,
  recruited: Decision,
  withdrawn: Decision? = none,
}

pub type Lead {
  layout: Layout,
  policy: Policy,
  rushes: Map<District, List<Rush>> = Map(),  // A rush's position is its term.
}

pub fn Lead.new(layout: Layout, policy: Policy) -> Lead { Lead { layout, policy } }

pub fn Lead.history(self) -> List<Rush> { @rushes.values().flat_map(rushes => rushes) }

// Looks at a district again, now that a report on `window` has come.
pub fn Lead.review(
  edit self,
  now: Millis,
  traffic: Traffic,
  district: District,
  window: Window,
) -> List<Message> {
  claim every message in result {
    if message is :to_worker(_, :withdraw(_)) | :to_router(_, :withdraw(_)) {
      (old @policy).shows_cooldown(old @layout, traffic, district, window)
    }
  }

  decision = Decision { at: now, window }
  if @rushes.get(district)?.last() is some(latest) {
    // A late report mustn't undo what a newer one decided.
    if window <= (latest.withdrawn else latest.recruited).window { return [] }
    if latest.withdrawn is none {
      if not @policy.has_cooled(@layout, traffic, district, window, now) { return [] }
      return @withdraw(district, decision)
    }
  }

  if traffic.at_least(district, window) < @policy.high { return [] }
  @recruit(district, @policy.choose_helpers(@layout, traffic, district, window), decision)
}

fn Lead.recruit(
  edit self,
  district: District,
  helpers: List<WorkerId>,
  decision: Decision,
) -> List<Message> {
  if helpers.is_empty() { return [] }
  edit rushes = @rushes.get_or_insert(district, [])
  spread = Spread { district, term: rushes.size }
  rushes.push(Rush { spread, helpers, recruited: decision })
  helpers.map(worker => Message.to_worker(worker, :recruit(spread)))
}

fn Lead.withdraw(edit self, district: District, decision: Decision) -> List<Message> {
  edit rush = @rushes[district].last() else panic("a district that's spread has a rush")
  rush.withdrawn = decision
  rush.helpers.map(worker => Message.to_worker(worker, :withdraw(rush.spread)))
    + to_every_router(@layout, :withdraw(rush.spread))
}
