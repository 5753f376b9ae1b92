// Runs the nodes on a simulated clock and network. The same setup and events give the same run.
import ./address { Address }
import ./events { District, Event, Millis }
import ./layout { Layout }
import ./network { Faults, Network }
import ./node { Input, Node }
import ./worker { Worker }

pub data Setup { layout: Layout, faults: Faults, seed: Int }

// The machine that a node runs on.
type Host { node: Node, alarm: Millis? = none }

// `order` keeps what's due at the same time in the order that it was scheduled.
type Scheduled { at: Millis, order: Int, address: Address, input: Input }

fn is_sooner(a: Scheduled, b: Scheduled) -> Bool { (a.at, a.order) < (b.at, b.order) }

pub type Simulation {
  pub readonly layout: Layout,
  pub readonly network: Network,
  pub readonly now: Millis = 0,
  hosts: Map<Address, Host>,
  agenda: Heap<Scheduled> = Heap(),
  scheduled_count: Int = 0,
}

pub fn Simulation.new(setup: Setup, take events: List<Event>) -> Simulation {
  layout = setup.layout
  hosts = Map.of(layout.addresses(), address => {
    (address, Host { node: Node(address, layout, setup.faults.timing()) })
  })

  var simulation = Simulation { layout, network: Network(setup.faults, setup.seed), hosts }
  for event in take events {
    simulation.schedule(event.at, :router(layout.router_for(event)), :event(event))
  }

  simulation
}

// Runs until nothing is left to do.
pub fn Simulation.finish(edit self) {
  while not @agenda.is_empty() { @step() }
}

// Runs through `time`, and then until messages settle.
pub fn Simulation.settle_after(edit self, time: Millis) {
  while @agenda.peek() is some(next) and next.at <= time { @step() }
  while not @is_settled() { @step() }
}

fn Simulation.is_settled(self) -> Bool { @hosts.all((_, host) => host.node.is_settled()) }

pub fn Simulation.worker(self, id: Int) -> read Worker {
  :worker(worker) = @hosts[:worker(id)].node.role else panic("a worker's address holds a router")
  worker
}

// Each district's count, which is the sum of what the workers hold for it.
pub fn Simulation.waiting(self) -> Map<District, Int> {
  var totals = Map<District, Int>()
  for id in 0..@layout.workers {
    for district, count in @worker(id).waiting() { totals.get_or_insert(district, 0) += count }
  }

  totals
}

fn Simulation.schedule(edit self, at: Millis, address: Address, take input: Input) {
  require at >= @now

  @agenda.push(Scheduled { at, order: @scheduled_count, address, input }, is_sooner)
  @scheduled_count += 1
}

fn Simulation.step(edit self) {
  next = @agenda.pop(is_sooner) else panic("a message that hasn't settled has a retry scheduled")
  Scheduled { at, address, input, .. } = take next
  @now = at
  edit host = @hosts[address]
  if input is :alarm and host.alarm == at { host.alarm = none }
  @give(address, input)
}

fn Simulation.give(edit self, address: Address, take input: Input) {
  packets = @hosts[address].node.step(@now, input)
  for packet in packets {
    for delay in @network.carry() { @schedule(@now + delay, packet.to, :packet(packet)) }
  }

  @set_alarm(address)
}

fn Simulation.set_alarm(edit self, address: Address) {
  edit host = @hosts[address]
  due = host.node.next_alarm() else return
  if host.alarm is some(pending) and pending <= due { return }
  host.alarm = due
  @schedule(due, address, :alarm)
}
