// Delivers each message exactly once, in any order, over a network that loses, repeats and delays
// packets. A sender numbers its letters, and sends each one again until its receipt comes back.
import ./address { Address }
import ./events { Millis }
import ./layout { Positive }
import ./waits { Waits }

pub type Contents<M> = letter(M) | receipt
pub data Packet<M> { from: Address, to: Address, number: Int, contents: Contents<M> }

// What the nodes expect of the network. A wrong guess costs time, and never a message.
pub data Timing {
  round_trip: Millis,  // A receipt that takes this long has been lost.
  patience: Millis,    // Over 99% of letters to a node that's up get through in this time.
} where 0 < round_trip <= patience

// The time in which all of this many letters usually get through. Each further `patience` leaves
// fewer than one in a hundred of the stragglers.
pub fn Timing.patience_for(self, letters: Int) -> Millis {
  if letters <= 100 { @patience } else { @patience + @patience_for(letters.ceil_div(100)) }
}

// A letter and its receipt both have to get through, which takes the square of a letter's tries.
// After that many, the receiver is probably down, so the wait grows with the letter's age.
fn Timing.retry_wait(self, age: Millis) -> Millis {
  tries = @patience / @round_trip
  max(@round_trip, age / (tries * tries))
}

// The numbers of the letters that have come from one sender. It stays small once the gaps fill.
type Seen { all_below: Int = 0, others: Set<Int> = Set() }

fn Seen.has(self, number: Int) -> Bool { number < @all_below or @others.has(number) }

// Returns whether the number is new.
fn Seen.add(edit self, number: Int) -> Bool {
  claim result == not (old self).has(number)
  claim every other: Int { @has(other) == (other == number or (old self).has(other)) }

  if @has(number) { return false }
  @others.add(number)
  while @others.swap_remove(@all_below) { @all_below += 1 }
  true
}

data Retry { due: Millis, first_sent: Millis, to: Address, number: Int }

fn is_sooner(a: Retry, b: Retry) -> Bool { a.due < b.due }

// All of a mailbox is saved, so it survives a restart.
pub type Mailbox<M> {
  owner: Address,
  timing: Timing,
  next_numbers: Map<Address, Int> = Map(),
  pub readonly unconfirmed: Map<(Address, Int), M> = Map(),
  pub readonly waits: Waits,
  retries: Heap<Retry> = Heap(),
  seen: Map<Address, Seen> = Map(),
  pub readonly outgoing: List<Packet<M>> = [],
}
  // No number is used twice, so a new letter never replaces one that's waiting for its receipt.
  claim every (to, number), _ in @unconfirmed { 0 <= number < @next_number(to) }
  claim every _, next in @next_numbers { next >= 0 }

  // With a timeout, it waits for just those nodes that have letters to confirm.
  claim @waits.timeout is none or every node: Address {
    @waits.letters(node) == @unconfirmed.keys().count(key => key.0 == node)
  }

pub spec fn Mailbox.next_number<M>(self, to: Address) -> Int { @next_numbers.get(to) else 0 }

pub spec fn Mailbox.has_received<M>(self, from: Address, number: Int) -> Bool {
  (@seen.get(from) else Seen {}).has(number)
}

pub spec fn Mailbox.is_new_letter<M>(self, packet: Packet<M>) -> Bool {
  packet.contents is :letter(_) and not @has_received(packet.from, packet.number)
}

// A letter holds the message that's saved under its number. A receipt is for a letter that came.
pub spec fn Mailbox.stands_by<M>(self, packet: Packet<M>) -> Bool {
  packet.from == @owner and match packet.contents {
    :letter(message) =>
      @unconfirmed.get((packet.to, packet.number)) is some(saved) and identical(saved, message)
    :receipt => @has_received(packet.to, packet.number)
  }
}

pub fn Mailbox.new<M>(owner: Address, timing: Timing, timeout: Positive? = none) -> Mailbox<M> {
  Mailbox { owner, timing, waits: Waits(timeout) }
}

pub fn Mailbox.send<M: Copy>(edit self, now: Millis, to: Address, message: M) {
  from message
  claim @unconfirmed.get((to, (old self).next_number(to))) is some(saved)
    and identical(saved, message)
  claim every key: (Address, Int) {
    key == (to, (old self).next_number(to))
      or identical(@unconfirmed.get(key), (old @unconfirmed).get(key))
  }

  claim every other: Address {
    @next_number(other) == (old self).next_number(other) + if other == to { 1 } else { 0 }
  }

  claim @waits.timeout is none or every other: Address {
    @waits.since(other)
      == if other == to { (old @waits).since(to) else now } else { (old @waits).since(other) }
  }

  number = @next_numbers.get(to) else 0
  @next_numbers[to] = number + 1
  @unconfirmed[(to, number)] = message
  @waits.add_letter(now, to)
  @transmit(now, Retry { due: now, first_sent: now, to, number })
}

// Returns the packet's message, unless it's a repeat or a receipt.
pub fn Mailbox.receive<M>(edit self, now: Millis, take packet: Packet<M>) -> M? {
  claim if (old self).is_new_letter(packet) and packet.contents is :letter(message) {
    result is some(delivered) and identical(delivered, message)
  } else {
    result is none
  }

  claim every sender: Address {
    every number: Int {
      @has_received(sender, number)
        == ((old self).has_received(sender, number)
          or (packet.contents is :letter(_) and sender == packet.from and number == packet.number))
    }
  }

  // A message is kept until its own receipt comes.
  claim every key: (Address, Int) {
    if packet.contents is :receipt and key == (packet.from, packet.number) {
      not @unconfirmed.has(key)
    } else {
      identical(@unconfirmed.get(key), (old @unconfirmed).get(key))
    }
  }

  // Any packet, even a repeat, ends the wait for its sender or begins it again.
  claim @waits.timeout is none
    or @waits.since(packet.from) is none
    or @waits.since(packet.from) == now
  claim every other: Address {
    other == packet.from or @waits.since(other) == (old @waits).since(other)
  }

  Packet { from, number, contents, .. } = take packet
  match take contents {
    :receipt => {
      is_first = @unconfirmed.swap_remove((from, number)) is not none
      @waits.hear(now, from, confirms_letter: is_first)
      none
    }
    :letter(message) => {
      @waits.hear(now, from, confirms_letter: false)

      // A repeat gets a receipt too, since the first one may have been lost.
      @outgoing.push(Packet { from: @owner, to: from, number, contents: :receipt })
      if @seen.get_or_insert(from, Seen {}).add(number) { message } else { none }
    }
  }
}

// The node couldn't have heard anything while it was down, so that time isn't held against others.
pub fn Mailbox.restart<M>(edit self, now: Millis) {
  claim every node: Address { @waits.since(node) is none or @waits.since(node) == now }

  @waits.begin_again(now)
}

pub fn Mailbox.resend_overdue<M: Copy>(edit self, now: Millis) {
  while @next_retry() is some(due) and due <= now {
    @transmit(now, @retries.pop(is_sooner) else panic("a retry is due"))
  }
}

pub fn Mailbox.next_retry<M>(self) -> Millis? { @retries.peek()?.due }
pub fn Mailbox.unconfirmed_count<M>(self) -> Int { @unconfirmed.size }
pub fn Mailbox.take_outgoing<M>(edit self) -> List<Packet<M>> { replace(edit @outgoing, []) }

fn Mailbox.transmit<M: Copy>(edit self, now: Millis, retry: Retry) {
  message = @unconfirmed.get((retry.to, retry.number)) else return  // Its receipt has come.
  @outgoing.push(Packet {
    from: @owner,
    to: retry.to,
    number: retry.number,
    contents: :letter(message),
  })

  @retries.push(Retry { ..retry, due: now + @timing.retry_wait(now - retry.first_sent) }, is_sooner)
}
