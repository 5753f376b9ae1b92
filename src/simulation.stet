// Runs the nodes on a simulated clock and network. The same setup and events give the same run.
import ./address { Address }
import ./events { District, Event, Millis }
import ./layout { Layout }
import ./network { Faults, Network }
import ./node { Input, Node }
import ./outages { Outage }
import ./policy { Policy }
import ./rush { Rush }
import ./worker { Worker }

pub data Setup { layout: Layout, policy: Policy, faults: Faults, outages: List<Outage>, seed: Int }

// The machine that a node runs on.
type Host {
  node: Node,
  alarm: Millis? = none,
  outages: Int = 0,           // Outages may overlap. The node is down while any is under way.
  backlog: List<Event> = [],  // The dispatch feed keeps a router's events while it's down.
}

type Happening = input(Input) | crash | recovery

// `order` keeps what's due at the same time in the order that it was scheduled. The happening is
// boxed, since moving it around the agenda would otherwise take much of a run's time.
type Scheduled { at: Millis, order: Int, address: Address, happening: Box<Happening> }

fn is_sooner(a: Scheduled, b: Scheduled) -> Bool { (a.at, a.order) < (b.at, b.order) }

pub type Simulation {
  pub readonly layout: Layout,
  pub readonly policy: Policy,
  pub readonly network: Network,
  pub readonly now: Millis = 0,
  pub readonly restarts: Int = 0,
  hosts: Map<Address, Host>,
  agenda: Heap<Scheduled> = Heap(),
  scheduled_count: Int = 0,
}

pub fn Simulation.new(setup: Setup, take events: List<Event>) -> Simulation {
  layout = setup.layout
  hosts = Map.of(layout.addresses(), address => {
    (address, Host { node: Node(address, layout, setup.policy, setup.faults.timing()) })
  })

  var simulation = Simulation {
    layout,
    policy: setup.policy,
    network: Network(setup.faults, setup.seed),
    hosts,
  }

  for outage in setup.outages {
    simulation.schedule(outage.start, outage.node, :crash)
    simulation.schedule(outage.start + outage.length, outage.node, :recovery)
  }

  if layout.until is some(until) { events.retain(event => event.at <= until) }
  for event in take events {
    simulation.schedule(event.at, :router(layout.router_for(event)), :input(:event(event)))
  }

  simulation
}

// Runs until nothing is left to do or, if the feed stops early, until messages settle after that.
pub fn Simulation.finish(edit self) {
  if @layout.until is some(until) {
    @settle_after(until)
  } else {
    while not @agenda.is_empty() { @step() }
  }
}

// Runs through `time`, and then until messages settle.
fn Simulation.settle_after(edit self, time: Millis) {
  while @agenda.peek() is some(next) and next.at <= time { @step() }
  while not @is_settled() { @step() }
}

fn Simulation.is_settled(self) -> Bool {
  @hosts.all((_, host) => host.node.is_settled() and host.backlog.is_empty())
}

pub fn Simulation.worker(self, id: Int) -> read Worker {
  :worker(worker) = @hosts[:worker(id)].node.role else panic("a worker's address holds a router")
  worker
}

// Each district's count, which is the sum of what the workers hold for it.
pub fn Simulation.waiting(self) -> Map<District, Int> {
  var totals = Map<District, Int>()
  for id in 0..@layout.workers {
    for district, count in @worker(id).waiting() { totals.get_or_insert(district, 0) += count }
  }

  totals
}

// Each time that a district was spread, earliest first.
pub fn Simulation.rushes(self) -> List<Rush> {
  var rushes = List<Rush>()
  for _, host in @hosts {
    if host.node.role is :router(router) { rushes += router.lead.timeline.all_rushes() }
  }

  rushes.sorted_by(rush => rush.first_recruitment().at)
}

fn Simulation.schedule(edit self, at: Millis, address: Address, take happening: Happening) {
  require at >= @now

  @agenda.push(
    Scheduled { at, order: @scheduled_count, address, happening: Box.of(happening) },
    is_sooner,
  )
  @scheduled_count += 1
}

fn Simulation.step(edit self) {
  next = @agenda.pop(is_sooner) else panic("a message that hasn't settled has a retry scheduled")
  Scheduled { at, address, happening, .. } = take next
  @now = at
  match take happening.value {
    :input(input) => @offer(address, input)
    :crash => @hosts[address].outages += 1
    :recovery => @recover(address)
  }
}

// A node that's down misses its packets and alarms.
fn Simulation.offer(edit self, address: Address, take input: Input) {
  edit host = @hosts[address]
  if input is :alarm and host.alarm == @now { host.alarm = none }
  if host.outages == 0 {
    @give(address, input)
  } else if input is :event(event) {
    host.backlog.push(event)
  }
}

fn Simulation.recover(edit self, address: Address) {
  edit host = @hosts[address]
  host.outages -= 1
  if host.outages > 0 { return }
  backlog = replace(edit host.backlog, [])
  @restarts += 1
  @give(address, :restart)
  for event in take backlog { @give(address, :event(event)) }
}

fn Simulation.give(edit self, address: Address, take input: Input) {
  packets = @hosts[address].node.step(@now, input)
  for packet in packets {
    for delay in @network.carry() { @schedule(@now + delay, packet.to, :input(:packet(packet))) }
  }

  @set_alarm(address)
}

fn Simulation.set_alarm(edit self, address: Address) {
  edit host = @hosts[address]
  due = host.node.next_alarm() else return
  if host.alarm is some(pending) and pending <= due { return }
  host.alarm = due
  @schedule(due, address, :input(:alarm))
}
