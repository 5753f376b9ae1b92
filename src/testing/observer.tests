// Watches the nodes of a running cluster for the tests, without asking a lead what it decided.
import ../address { Address, RouterId, WorkerId }
import ../events { Event, Millis }
import ../layout { Window }
import ../mail { Packet }
import ../messages { Message, RushId, WorkerMessage }
import ../meter { Report }
import ../node { Role }

// A time during which a router steers to a helper, or the helper keeps a book.
pub data Use { node: Address, rush: RushId, helper: WorkerId, start: Millis, stop: Millis? = none }

// The first time that a letter with an event in it reached a worker that was up.
pub data Delivery { at: Millis, from: Address, to: WorkerId, event: Event }

pub type Observer {
  pub readonly uses: List<Use> = [],
  pub readonly deliveries: List<Delivery> = [],
  pub readonly worker_mail: List<(Address, WorkerId, WorkerMessage)> = [],  // without repeats
  reports: List<(Millis, RouterId, Report)> = [],  // when each reached a lead, and which lead
  letters: Set<(Address, Address, Int)> = Set(),
}

pub fn Observer.new() -> Observer { Observer {} }

pub fn Observer.see_arrival(edit self, now: Millis, packet: Packet<Message>) {
  if packet.contents is :letter(:to_router(lead, :report(report))) {
    @reports.push((now, lead, report))
  }

  :letter(:to_worker(to, message)) = packet.contents else return
  key = (packet.from, packet.to, packet.number)
  if @letters.has(key) { return }
  @letters.add(key)
  @worker_mail.push((packet.from, to, message))
  if message is :record(event) | :stale(event) | :help_with(event, _) {
    @deliveries.push(Delivery { at: now, from: packet.from, to, event })
  }
}

// The routers whose reports on the window reached the lead.
pub fn Observer.reporters(self, lead: RouterId, window: Window) -> List<Address> {
  @reports.filter_map(((_, to, report)) => {
    if to == lead and report.window == window { Address.router(report.router) } else { none }
  })
}

// The workers that the lead had been told were silent in the window, by the given time.
pub fn Observer.reported_silent(
  self,
  lead: RouterId,
  window: Window,
  time: Millis,
) -> Set<WorkerId> {
  var silent = Set<WorkerId>()
  for (at, to, report) in @reports {
    if at <= time and to == lead and report.window == window { silent.extend(report.silent) }
  }

  silent
}

// Call this after each of a node's steps.
pub fn Observer.look_at(edit self, now: Millis, node: Address, role: Role) {
  var current = helpers_in_use(node, role)
  for edit use in @uses {
    if use.node == node and use.stop is none and not current.swap_remove((use.rush, use.helper)) {
      use.stop = now
    }
  }

  for (rush, helper) in current { @uses.push(Use { node, rush, helper, start: now }) }
}

fn helpers_in_use(node: Address, role: Role) -> Set<(RushId, WorkerId)> {
  var found = Set<(RushId, WorkerId)>()
  if role is :router(router) {
    for district, routes in router.routes {
      for helper in routes.helpers { found.add((RushId { district, term: routes.term }, helper)) }
    }
  } else if role is :worker(worker) and node is :worker(id) {
    for rush, _ in worker.helper_books { found.add((rush, id)) }
  }

  found
}
