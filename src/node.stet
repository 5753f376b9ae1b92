// A node is a router or a worker behind a mailbox. It uses no clock and no network of its own: it
// takes an input and the time, and returns the packets to send.
//
// A step is saved whole before its packets leave. So a crash in the middle of one looks like the
// loss of its input or of its packets, and the simulation need only crash a node between steps.
import ./address { Address }
import ./book { Fact }
import ./events { Event, Millis }
import ./layout { Layout }
import ./mail { Mailbox, Packet, Timing }
import ./messages { Message }
import ./policy { Policy }
import ./router { Router }
import ./worker { Worker }

pub type Role = router(Router) | worker(Worker)
pub type Input = event(Event) | packet(Packet<Message>) | alarm | restart

pub type Node { pub readonly role: Role, mailbox: Mailbox<Message> }
  claim @mailbox.outgoing.is_empty()
  claim is_well_addressed(@mailbox)

spec fn is_well_addressed(mailbox: Mailbox<Message>) -> Bool {
  every (to, _), message in mailbox.unconfirmed { to == message.receiver() }
}

// The fact is in one of the node's books, or in a letter that it's still sending.
pub spec fn Node.keeps(self, fact: Fact) -> Bool { @role.holds(fact) or is_sending(@mailbox, fact) }

spec fn Role.holds(self, fact: Fact) -> Bool { self is :worker(worker) and worker.holds(fact) }

spec fn is_sending(mailbox: Mailbox<Message>, fact: Fact) -> Bool {
  any _, message in mailbox.unconfirmed { message.carries(fact) }
}

// The fact comes from a router's feed, or in a letter that hasn't come before. A stale request
// tells nothing new, since the router has already sent an event with its id to a helper.
pub spec fn Node.is_told(self, input: Input, fact: Fact) -> Bool {
  match input {
    :event(event) =>
      @role is :router(router) and not router.is_stale(event) and fact.follows_from(event)
    :packet(packet) => @mailbox.is_new_letter(packet)
      and packet.contents is :letter(message)
      and message.carries(fact)
    :alarm | :restart => false
  }
}

// The input is the receipt for a letter that carries the fact.
pub spec fn Node.is_relieved_of(self, input: Input, fact: Fact) -> Bool {
  input is :packet(packet)
    and packet.contents is :receipt
    and @mailbox.unconfirmed.get((packet.from, packet.number)) is some(message)
    and message.carries(fact)
}

pub fn Node.new(address: Address, layout: Layout, policy: Policy, timing: Timing) -> Node {
  role: Role = match address {
    :router(id) => {
      // A withdrawal needs every router's report on every window of the cooldown.
      patience = timing.patience_for(layout.routers * policy.quiet_windows(layout))
      :router(Router(id, layout, policy, patience))
    }
    :worker(id) => :worker(Worker(id, layout, policy.capacity))
  }

  timeout = if address is :router(_) { policy.timeout } else { none }
  Node { role, mailbox: Mailbox(address, timing, timeout) }
}

pub fn Node.step(edit self, now: Millis, take input: Input) -> List<Packet<Message>> {
  // No step, not even a restart, loses an event before another node confirms it, or makes one up.
  claim every fact: Fact {
    if (old self).is_told(input, fact)
        or ((old self).keeps(fact) and not (old self).is_relieved_of(input, fact)) {
      @keeps(fact)
    }
  }

  claim every fact: Fact {
    if @keeps(fact) { (old self).keeps(fact) or (old self).is_told(input, fact) }
  }

  claim every packet in result { @mailbox.stands_by(packet) }

  // A letter that has come is remembered for good, so that it's never taken twice.
  claim if input is :packet(packet) and packet.contents is :letter(_) {
    @mailbox.has_received(packet.from, packet.number)
  }

  claim every sender: Address {
    every number: Int {
      if (old @mailbox).has_received(sender, number) { @mailbox.has_received(sender, number) }
    }
  }

  // Only a letter's first copy changes a worker. A repeat, an alarm or a restart doesn't.
  claim if old @role is :worker(_)
      and not (input is :packet(packet) and (old @mailbox).is_new_letter(packet)) {
    identical(@role, old @role)
  }

  // A restart or an alarm leaves a router's routes, and its decisions as a lead, as they were.
  claim if old @role is :router(before) and input is :restart | :alarm {
    @role is :router(after)
      and identical(after.routes, before.routes)
      and after.lead.has_saved_state_of(before.lead)
  }

  var messages = List<Message>()
  if input is :restart { @mailbox.restart(now) }
  if edit @role is :router(router) {
    if input is :restart { router.restart(now) }
    messages += router.advance(now, @mailbox.waits)
    if input is :event(event) { messages.push(router.route(now, event, @mailbox.waits)) }
  }

  if take input is :packet(packet) and @mailbox.receive(now, packet) is some(message) {
    messages += @role.handle(now, message)
  }

  @mailbox.resend_overdue(now)
  prove every fact: Fact {
    (@role.holds(fact) or messages.any(sent => sent.carries(fact)))
      == ((old @role).holds(fact) or (old self).is_told(old input, fact))
  }

  send_all(edit @mailbox, now, messages)
  @mailbox.take_outgoing()
}

fn send_all(edit mailbox: Mailbox<Message>, now: Millis, messages: [Message]) {
  proved require is_well_addressed(mailbox),
    every packet in mailbox.outgoing { mailbox.stands_by(packet) }
  claim is_well_addressed(mailbox)
  claim every packet in mailbox.outgoing { mailbox.stands_by(packet) }
  claim every fact: Fact {
    is_sending(mailbox, fact)
      == (is_sending(old mailbox, fact) or messages.any(sent => sent.carries(fact)))
  }

  for message in messages { mailbox.send(now, message.receiver(), message) }
}

// When the node next needs an `:alarm`.
pub fn Node.next_alarm(self) -> Millis? {
  retry = @mailbox.next_retry()
  if @role is :router(router) and router.next_report() is some(report) {
    min(report, retry else report)
  } else {
    retry
  }
}

pub fn Node.is_settled(self) -> Bool { @mailbox.unconfirmed_count() == 0 }

fn Role.handle(edit self, now: Millis, message: Message) -> List<Message> {
  claim every fact: Fact {
    (@holds(fact) or result.any(sent => sent.carries(fact)))
      == ((old self).holds(fact) or message.carries(fact))
  }

  match message {
    :to_worker(_, body) => {
      :worker(worker) = edit self else panic("a worker's message reached a router")
      worker.handle(now, body)
    }
    :to_router(_, body) => {
      :router(router) = edit self else panic("a router's message reached a worker")
      router.handle(now, body)
    }
  }
}
