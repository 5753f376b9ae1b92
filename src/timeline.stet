// All that one lead has decided, by district. It's saved, so it outlasts a restart.
import ./events { District }
import ./layout { Window }
import ./messages { RushId }
import ./rush { Decision, Rush }

pub type Timeline {
  rushes: Map<District, List<Rush>> = Map(),
  pub readonly districts_under_way: Set<District> = Set(),
}
  // A rush's position is its term, and each one is withdrawn before the next begins.
  claim every district, rushes in @rushes {
    every term, rush in rushes {
      rush.id.district == district
        and rush.id.term == term
        and (term == rushes.size - 1 or rush.withdrawal is not none)
    }
  }

  // A withdrawal's window comes after all that recruited for its rush, and before the next's first.
  claim every _, rushes in @rushes {
    every term, rush in rushes {
      if rush.withdrawal is some(withdrawal) {
        rush.was_staffed_before(withdrawal.window)
          and (term == rushes.size - 1
            or withdrawal.window < rushes[term + 1].first_recruitment().window)
      }
    }
  }
  claim every district: District {
    @districts_under_way.has(district) == @is_under_way(district)
  }

pub fn Timeline.new() -> Timeline { Timeline {} }

pub fn Timeline.all_rushes(self) -> List<Rush> { @rushes.values().flat_map(rushes => rushes) }

pub spec fn Timeline.latest(self, district: District) -> Rush? { @rushes.get(district)?.last() }

// The district's rush, if it has one that hasn't been withdrawn.
pub spec fn Timeline.under_way(self, district: District) -> Rush? {
  rush = @latest(district) else return none
  if rush.withdrawal is none { rush } else { none }
}

pub spec fn Timeline.is_under_way(self, district: District) -> Bool {
  @under_way(district) is not none
}

pub fn Timeline.find_under_way(self, district: District) -> read Rush? {
  claim result == @under_way(district)

  rush = try @rushes.get(district)?.last()
  if rush.withdrawal is none { rush } else { none }
}

// The window is later than those behind the district's last decisions.
pub spec fn Timeline.is_news(self, district: District, window: Window) -> Bool {
  rush = @latest(district) else return true
  withdrawal = rush.withdrawal else return rush.was_staffed_before(window)
  window > withdrawal.window
}

// Whether the window is no later than the one behind the district's last withdrawal.
pub fn Timeline.is_over(self, district: District, window: Window) -> Bool {
  rushes = @rushes.get(district) else return false
  rushes.last_where(rush => rush.withdrawal is not none)?.withdrawal is some(withdrawal)
    and window <= withdrawal.window
}

pub fn Timeline.begin_rush(edit self, district: District, recruitment: Decision) -> RushId {
  proved require not @is_under_way(district), not @is_over(district, recruitment.window)

  edit rushes = @rushes.get_or_insert(district, [])
  id = RushId { district, term: rushes.size }
  rushes.push(Rush { id, helpers: recruitment.helpers, recruitments: [recruitment] })
  @districts_under_way.add(district)
  id
}

pub fn Timeline.add_to_rush(edit self, district: District, recruitment: Decision) -> RushId {
  proved require @is_under_way(district), not @is_over(district, recruitment.window)

  edit rush = @rushes[district].last() else panic("the district has a rush under way")
  rush.helpers = (rush.helpers + recruitment.helpers).sorted()
  rush.recruitments.push(recruitment)
  rush.id
}

pub fn Timeline.end_rush(edit self, district: District, withdrawal: Decision) -> RushId {
  proved require @is_under_way(district), @is_news(district, withdrawal.window)

  @districts_under_way.swap_remove(district)
  edit rush = @rushes[district].last() else panic("the district has a rush under way")
  rush.withdrawal = withdrawal
  rush.id
}
