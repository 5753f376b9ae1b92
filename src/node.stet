// A node is a router or a worker behind a mailbox. It uses no clock and no network of its own: it
// takes an input and the time, and returns the packets to send.
//
// A step is saved whole before its packets leave. So a crash in the middle of one looks like the
// loss of its input or of its packets, and the simulation need only crash a node between steps.
import ./address { Address }
import ./events { Event, Millis }
import ./layout { Layout }
import ./mail { Mailbox, Packet, Timing }
import ./messages { Message }
import ./router { Router }
import ./worker { Worker }

pub type Role = router(Router) | worker(Worker)
pub type Input = event(Event) | packet(Packet<Message>) | alarm | restart
pub type Node { pub readonly role: Role, mailbox: Mailbox<Message> }

pub fn Node.new(address: Address, layout: Layout, timing: Timing) -> Node {
  role: Role = match address {
    :router(_) => :router(Router(layout))
    :worker(id) => :worker(Worker(id, layout))
  }

  Node { role, mailbox: Mailbox(address, timing) }
}

pub fn Node.step(edit self, now: Millis, take input: Input) -> List<Packet<Message>> {
  match take input {
    :event(event) => @send(now, @route(event))
    :packet(packet) => if @mailbox.receive(packet) is some(message) {
      @send(now, @handle(now, message))
    }
    :alarm | :restart => @mailbox.resend_overdue(now)
  }

  @mailbox.take_outgoing()
}

// When the node next needs an `:alarm`.
pub fn Node.next_alarm(self) -> Millis? { @mailbox.next_retry() }

pub fn Node.is_settled(self) -> Bool { @mailbox.unconfirmed_count() == 0 }

fn Node.route(edit self, event: Event) -> List<Message> {
  :router(router) = edit @role else panic("only routers read events")
  router.route(event)
}

fn Node.handle(edit self, now: Millis, message: Message) -> List<Message> {
  match message {
    :to_worker(_, body) => {
      :worker(worker) = edit @role else panic("a worker's message reached a router")
      worker.handle(now, body)
    }
    :to_router(_, body) => {
      :router(router) = edit @role else panic("a router's message reached a worker")
      router.handle(body)
    }
  }
}

fn Node.send(edit self, now: Millis, messages: [Message]) {
  for message in messages { @mailbox.send(now, message.receiver(), message) }
}
