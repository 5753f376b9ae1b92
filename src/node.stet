// A node is a router or a worker behind a mailbox. It uses no clock and no network of its own: it
// takes an input and the time, and returns the packets to send.
//
// A step is saved whole before its packets leave. So a crash in the middle of one looks like the
// loss of its input or of its packets, and the simulation need only crash a node between steps.
import ./address { Address }
import ./events { Event, Millis }
import ./layout { Layout }
import ./mail { Mailbox, Packet, Timing }
import ./messages { Message }
import ./policy { Policy }
import ./router { Router }
import ./worker { Worker }

pub type Role = router(Router) | worker(Worker)
pub type Input = event(Event) | packet(Packet<Message>) | alarm | restart
pub type Node { pub readonly role: Role, mailbox: Mailbox<Message> }

pub fn Node.new(address: Address, layout: Layout, policy: Policy, timing: Timing) -> Node {
  role: Role = match address {
    :router(id) => :router(Router(id, layout, policy, timing.patience))
    :worker(id) => :worker(Worker(id, layout))
  }

  Node { role, mailbox: Mailbox(address, timing) }
}

pub fn Node.step(edit self, now: Millis, take input: Input) -> List<Packet<Message>> {
  var messages = List<Message>()
  if edit @role is :router(router) {
    if input is :restart { router.restart(now) }
    messages += router.advance(now)
    if input is :event(event) { messages.push(router.route(event)) }
  }

  if take input is :packet(packet) and @mailbox.receive(packet) is some(message) {
    messages += @handle(now, message)
  }

  @mailbox.resend_overdue(now)
  for message in messages { @mailbox.send(now, message.receiver(), message) }
  @mailbox.take_outgoing()
}

// When the node next needs an `:alarm`.
pub fn Node.next_alarm(self) -> Millis? {
  retry = @mailbox.next_retry()
  if @role is :router(router) and router.next_report() is some(report) {
    min(report, retry else report)
  } else {
    retry
  }
}

pub fn Node.is_settled(self) -> Bool { @mailbox.unconfirmed_count() == 0 }

fn Node.handle(edit self, now: Millis, message: Message) -> List<Message> {
  match message {
    :to_worker(_, body) => {
      :worker(worker) = edit @role else panic("a worker's message reached a router")
      worker.handle(now, body)
    }
    :to_router(_, body) => {
      :router(router) = edit @role else panic("a router's message reached a worker")
      router.handle(now, body)
    }
  }
}
