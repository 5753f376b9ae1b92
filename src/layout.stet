// What every node knows from the start: which nodes there are, and who is in charge of what.
import xxh
import ./address { Address, RouterId, WorkerId }
import ./events { District, Event, Millis }

pub type Positive = Int where it >= 1, "must be at least 1"

// Traffic and load are measured in windows of time, numbered from 0.
pub type Window = Int

pub data Layout {
  routers: Positive,
  workers: Positive,
  window_length: Positive,
  until: Millis? = none,  // The feed leaves out any events after this time.
}

// The worker that holds all of a district's requests, unless it's spread.
pub fn Layout.home(self, district: Str) -> WorkerId { pick(xxh.xxh32(district), @workers) }

// The router that decides when the district is spread and folded.
pub fn Layout.lead(self, district: Str) -> RouterId { pick(xxh.xxh32(district, seed: 1), @routers) }

// One router reads all of a request's events, so it alone has to remember who holds the request.
// A district's requests are shared among all the routers, so none of them takes a whole rush.
pub fn Layout.router_for(self, event: Event) -> RouterId {
  pick(xxh.xxh32(event.id, seed: xxh.xxh32(event.district)), @routers)
}

fn pick(hash: u32, count: Positive) -> Int { Int(hash) % count }

pub fn Layout.addresses(self) -> List<Address> {
  List.filled_by(@routers, id => Address.router(id))
    + List.filled_by(@workers, id => Address.worker(id))
}

pub fn Layout.window_at(self, time: Millis) -> Window {
  claim if time >= 0 {
    result * @window_length <= time < (result + 1) * @window_length
  }

  time / @window_length
}

pub fn Layout.end_of(self, window: Window) -> Millis { (window + 1) * @window_length }

// Whether the feed has all of the window's events. If it doesn't, a rush could look quiet.
pub fn Layout.is_fully_fed(self, window: Window) -> Bool {
  until = @until else return true
  @end_of(window) - 1 <= until
}

// A district's real traffic in a window, which the thresholds are about.
pub spec fn Layout.traffic(self, events: [Event], district: District, window: Window) -> Int {
  events.count(event => event.district == district and event.at / @window_length == window)
}
