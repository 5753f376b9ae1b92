const timing = Timing { round_trip: 10, patience: 30 }

// What the network does next, to the packet at some position among those in flight.
type Move = deliver(u8) | lose(u8) | repeat(u8) | pause | send

type Link {
  sender: Mailbox<Int> = Mailbox(:router(0), timing, timeout: 50),
  receiver: Mailbox<Int> = Mailbox(:worker(0), timing),
  in_flight: List<Packet<Int>> = [],
  now: Millis = 0,
  sent: List<Int> = [],
  received: List<Int> = [],
}

fn Link.pick(edit self, position: u8) -> Packet<Int>? {
  if @in_flight.is_empty() { none } else { @in_flight.remove(Int(position) % @in_flight.size) }
}

fn Link.play(edit self, move: Move) {
  match move {
    :deliver(position) => if @pick(position) is some(packet) {
      edit mailbox = if packet.to is :router(_) { @sender } else { @receiver }
      if mailbox.receive(@now, packet) is some(message) { @received.push(message) }
    }
    :lose(position) => _ = @pick(position)
    :repeat(position) => if @pick(position) is some(packet) { @in_flight += [packet, packet] }
    :pause => {
      @now += 1000
      @sender.resend_overdue(@now)
    }
    :send => {
      @sender.send(@now, :worker(0), @sent.size)
      @sent.push(@sent.size)
    }
  }

  @in_flight += @sender.take_outgoing() + @receiver.take_outgoing()
  expect (@sender.waits.since(:worker(0)) is none) == (@sender.unconfirmed_count() == 0)
}

fn check_delivery(moves: [Move]) {
  var link = Link {}
  for move in moves { link.play(move) }

  // An old letter waits a ninth of its age between tries, which can be longer than a pause.
  link.now += link.now / 9
  link.play(:pause)
  while not link.in_flight.is_empty() { link.play(:deliver(0)) }

  expect link.received.sorted() == link.sent
  expect link.sender.unconfirmed_count() == 0
  expect link.receiver.seen.all((_, seen) => seen.others.is_empty())
}

test "each message arrives exactly once, whatever the network did" (moves: List<Move>) {
  check_delivery(moves)
}

test "a letter is still confirmed once its tries have slowed down" {
  check_delivery([
    :send,
    :pause,
    :pause,
    :lose(0),
    :pause,
    :lose(0),
    :pause,
    :lose(0),
    :pause,
    :pause,
    :pause,
    :pause,
    :lose(0),
    :deliver(0),
    :lose(0),
    :lose(0),
    :lose(0),
    :pause,
    :lose(0),
    :lose(0),
    :pause,
    :lose(0),
    :lose(0),
  ])
}

test "two senders' numbers are kept apart" {
  var mailbox = Mailbox<Int>(:worker(0), timing)
  for id in 0..2 {
    expect mailbox.receive(0, Packet {
      from: :router(id),
      to: :worker(0),
      number: 0,
      contents: :letter(id),
    }) == id
  }
}

test "tries slow down as a letter ages, but never stop" {
  var mailbox = Mailbox<Int>(:router(0), timing), times = List<Millis>()
  mailbox.send(0, :worker(0), 7)
  for _ in 0..200 {
    due = mailbox.next_retry() else panic("it gave up")
    mailbox.resend_overdue(due)
    times.push(due)
  }

  expect times[..13] == [10, 20, 30, 40, 50, 60, 70, 80, 90, 100, 111, 123, 136]
  expect times[199] > (24h * 365).ms()
  expect mailbox.take_outgoing().size == 201
}

test "patience grows by a step for each hundredfold of letters" {
  expect [1, 100, 101, 10_000, 10_001].map(letters => timing.patience_for(letters))
    == [30, 30, 60, 60, 90]
}

// Its timeout is 50. It has sent w0 letters at 0 and 20, and w1 one at 30.
fn waiting_for_two() -> Mailbox<Int> {
  var mailbox = Mailbox<Int>(:router(0), timing, timeout: 50)
  for (now, id) in [(0, 0), (20, 0), (30, 1)] { mailbox.send(now, :worker(id), 7) }
  mailbox
}

fn from_w0(number: Int, contents: Contents<Int>) -> Packet<Int> {
  Packet { from: :worker(0), to: :router(0), number, contents }
}

fn Mailbox.silent<M>(self, now: Millis) -> List<Text> {
  @waits.silent_workers(now).map(id => "w{id}").sorted()
}

test "a node is silent once its first letter has waited for the timeout" {
  mailbox = waiting_for_two()
  expect mailbox.silent(49).is_empty()
  expect mailbox.silent(50) == ["w0"] and mailbox.silent(80) == ["w0", "w1"]
}

test "any packet ends a silence, and the wait for what's left begins again" {
  var mailbox = waiting_for_two()
  packet = from_w0(each(0, 1), each(Contents<Int>.receipt, :letter(9)))

  // The second time, it's a repeat.
  for now in [100, 200] {
    _ = mailbox.receive(now, packet)
    expect mailbox.silent(now + 49) == ["w1"] and mailbox.silent(now + 50) == ["w0", "w1"]
  }
}

test "a node with nothing to confirm is never silent" {
  var mailbox = waiting_for_two()
  for number in [1, 0] { _ = mailbox.receive(40, from_w0(number, :receipt)) }
  expect mailbox.silent(9000) == ["w1"]
}

test "a restart begins the waits again" {
  var mailbox = waiting_for_two()
  mailbox.restart(60)
  expect mailbox.silent(109).is_empty() and mailbox.silent(110) == ["w0", "w1"]
}
