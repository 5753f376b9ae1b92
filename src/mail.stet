// Delivers each message exactly once, in any order, over a network that loses, repeats and delays
// packets. A sender numbers its letters, and sends each one again until its receipt comes back.
import ./address { Address }
import ./events { Millis }

pub type Contents<M> = letter(M) | receipt
pub data Packet<M> { from: Address, to: Address, number: Int, contents: Contents<M> }

// What the nodes expect of the network. A wrong guess costs time, and never a message.
pub data Timing {
  round_trip: Millis,  // A receipt that takes this long has been lost.
  patience: Millis,    // Nearly every letter to a node that's up gets through in this time.
} where 0 < round_trip <= patience

// A letter and its receipt both have to get through, which takes the square of a letter's tries.
// After that many, the receiver is probably down, so the wait grows with the letter's age.
fn Timing.retry_wait(self, age: Millis) -> Millis {
  tries = @patience / @round_trip
  max(@round_trip, age / (tries * tries))
}

// The numbers of the letters that have come from one sender. It stays small once the gaps fill.
type Seen { all_below: Int = 0, others: Set<Int> = Set() }

fn Seen.has(self, number: Int) -> Bool { number < @all_below or @others.has(number) }

// Returns whether the number is new.
fn Seen.add(edit self, number: Int) -> Bool {
  claim result == not (old self).has(number)
  claim every other: Int { @has(other) == (other == number or (old self).has(other)) }

  if @has(number) { return false }
  @others.add(number)
  while @others.swap_remove(@all_below) { @all_below += 1 }
  true
}

data Retry { due: Millis, first_sent: Millis, to: Address, number: Int }

fn is_sooner(a: Retry, b: Retry) -> Bool { a.due < b.due }

// All of a mailbox is saved, so it survives a restart.
pub type Mailbox<M> {
  owner: Address,
  timing: Timing,
  next_numbers: Map<Address, Int> = Map(),
  unconfirmed: Map<(Address, Int), M> = Map(),
  retries: Heap<Retry> = Heap(),
  seen: Map<Address, Seen> = Map(),
  outgoing: List<Packet<M>> = [],
}

pub fn Mailbox.new<M>(owner: Address, timing: Timing) -> Mailbox<M> { Mailbox { owner, timing } }

pub fn Mailbox.send<M: Copy>(edit self, now: Millis, to: Address, message: M) {
  from message

  number = @next_numbers.get(to) else 0
  @next_numbers[to] = number + 1
  @unconfirmed[(to, number)] = message
  @transmit(now, Retry { due: now, first_sent: now, to, number })
}

// Returns the packet's message, unless it's a repeat or a receipt.
pub fn Mailbox.receive<M>(edit self, take packet: Packet<M>) -> M? {
  Packet { from, number, contents, .. } = take packet
  match take contents {
    :receipt => {
      _ = @unconfirmed.swap_remove((from, number))
      none
    }
    :letter(message) => {
      // A repeat gets a receipt too, since the first one may have been lost.
      @outgoing.push(Packet { from: @owner, to: from, number, contents: :receipt })
      if @seen.get_or_insert(from, Seen {}).add(number) { message } else { none }
    }
  }
}

pub fn Mailbox.resend_overdue<M: Copy>(edit self, now: Millis) {
  while @next_retry() is some(due) and due <= now {
    @transmit(now, @retries.pop(is_sooner) else panic("a retry is due"))
  }
}

pub fn Mailbox.next_retry<M>(self) -> Millis? { @retries.peek()?.due }
pub fn Mailbox.unconfirmed_count<M>(self) -> Int { @unconfirmed.size }
pub fn Mailbox.take_outgoing<M>(edit self) -> List<Packet<M>> { replace(edit @outgoing, []) }

fn Mailbox.transmit<M: Copy>(edit self, now: Millis, retry: Retry) {
  message = @unconfirmed.get((retry.to, retry.number)) else return  // Its receipt has come.
  @outgoing.push(Packet {
    from: @owner,
    to: retry.to,
    number: retry.number,
    contents: :letter(message),
  })

  @retries.push(Retry { ..retry, due: now + @timing.retry_wait(now - retry.first_sent) }, is_sooner)
}
