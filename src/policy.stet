// The options that say when a district is spread, and the rule for folding it back.
import ./events { District, Millis }
import ./layout { Layout, Positive, Window }
import ./traffic { Traffic }

// The thresholds are a district's events in one window.
pub data Policy {
  high: Positive,
  low: Positive,
  cooldown: Positive,  // how long traffic has to stay below `low`, in milliseconds
  helpers: Size,
  counters: Positive,          // the size of each router's summary
  capacity: Positive? = none,  // the events that one worker should take in a window
  timeout: Positive? = none,   // how long a router waits for a worker, in milliseconds
} where low <= high

pub fn Policy.quiet_windows(self, layout: Layout) -> Int {
  claim (result - 1) * layout.window_length < @cooldown <= result * layout.window_length

  @cooldown.ceil_div(layout.window_length)
}

// Whether the district was quiet for the whole cooldown, up to the end of the window `last`, and
// no report shows that it has picked up again since.
//
// `holdup` is the window that last stood in the way. It usually still does, so looking there first
// saves going through the whole cooldown at each report. It has no effect on the answer.
pub fn Policy.has_cooled(
  self,
  layout: Layout,
  traffic: Traffic,
  district: District,
  last: Window,
  now: Millis,
  edit holdup: Window,
) -> Bool {
  claim result
    == (@shows_cooldown(layout, traffic, district, last)
      and not @shows_new_traffic(layout, traffic, district, last, now))

  first = last + 1 - @quiet_windows(layout)
  if first <= holdup <= last and not traffic.is_quiet(district, holdup, @low) { return false }
  for window in reverse first..last + 1 {
    if not traffic.is_quiet(district, window, @low) {
      holdup = window
      return false
    }
  }

  every window in last + 1..layout.window_at(now) { traffic.at_least(district, window) < @low }
}

// Every window that overlaps the cooldown, counting back from the end of `last`, is shown quiet.
pub spec fn Policy.shows_cooldown(
  self,
  layout: Layout,
  traffic: Traffic,
  district: District,
  last: Window,
) -> Bool {
  every window: Window {
    if window <= last and (last - window) * layout.window_length < @cooldown {
      traffic.shows_quiet(district, window, @low)
    }
  }
}

// A window that has ended since `last` is already reported to have reached the lower threshold.
pub spec fn Policy.shows_new_traffic(
  self,
  layout: Layout,
  traffic: Traffic,
  district: District,
  last: Window,
  now: Millis,
) -> Bool {
  any window in last + 1..now / layout.window_length {
    traffic.reported_total(district, window) >= @low
  }
}

// Otherwise a rush's first helpers are all that it will ever need, or all that there are.
pub fn Policy.can_outgrow_helpers(self) -> Bool { @capacity is not none or @timeout is not none }
