// Plays one router against a plain model of silence and steering, which only sees its packets.
import random
import ./messages { RushId }

const trio = Layout { routers: 1, workers: 3, window_length: 100 }
const home = trio.home("arena")
const helpers = [(home + 1) % 3, (home + 2) % 3]

data Letter { to: Int, number: Int, at: Millis, is_confirmed: Bool = false }

type Trial {
  node: Node,
  policy: Policy,
  now: Millis = 0,
  restarted: Millis = 0,
  heard: List<Millis> = [0, 0, 0],
  letters: List<Letter> = [],
  last_report: Int = -1,
  holders: Map<Text, Int> = Map(),
  sent: List<Int> = [0, 0, 0],  // since the window began, or the router restarted
}

fn Trial.is_silent(self, worker: Int) -> Bool {
  timeout = @policy.timeout else return false
  @letters.any(letter => {
    letter.to == worker
      and not letter.is_confirmed
      and @now - max(letter.at, max(@heard[worker], @restarted)) >= timeout
  })
}

// Gives the router an input, and checks any new report that it sends.
fn Trial.step(edit self, input: Input) -> List<Packet<Message>> {
  packets = @node.step(@now, input)
  for packet in packets {
    if packet.contents is :letter(:to_router(_, :report(report))) and report.window > @last_report {
      @last_report = report.window
      expect @now == (report.window + 1) * 100
      expect report.silent.sorted() == [0, 1, 2].filter(worker => @is_silent(worker))
    }
  }

  packets
}

fn Trial.hear(edit self, worker: Int, number: Int, contents: mail.Contents<Message>) {
  _ = @step(:packet(Packet { from: :worker(worker), to: :router(0), number, contents }))
  @heard[worker] = @now
}

// After the first time, this is a repeat.
fn Trial.join(edit self, worker: Int) {
  @hear(worker, 0, :letter(:to_router(0, :joined(RushId { district: "arena", term: 0 }, worker))))
}

fn Trial.pause(edit self, length: Millis) {
  for _ in 0..length {
    @now += 1
    if @now % 100 == 0 { @sent = [0, 0, 0] }
    if @node.next_alarm() is some(due) and due <= @now { _ = @step(:alarm) }
  }
}

fn Trial.request(edit self, id: Text) {
  packets = @step(:event(Event { at: @now, kind: :request, district: "arena", id }))
  some(Packet { to: :worker(to), number, .. }) = packets.last() else panic("it sent no event")
  working = [0, 1, 2].filter(worker => not @is_silent(worker))
  if @holders.get(id) is some(holder) {
    expect to == holder
  } else if working.is_empty() {
    expect to == home
  } else {
    expect working.has(to)
    expect @policy.capacity is none or working.all(other => @sent[to] <= @sent[other])
  }

  @holders[id] = to
  @sent[to] += 1
  @letters.push(Letter { to, number, at: @now })
}

// Confirms one of the last few letters, which may be a repeat, or else the oldest that's waiting.
fn Trial.confirm(edit self, edit rng: random.Rng) {
  if @letters.is_empty() { return }
  var at = rng.between(max(0, @letters.size - 3), @letters.size - 1)
  if rng.below(3) > 0 and @letters.find_where(letter => not letter.is_confirmed) is some(oldest) {
    at = oldest
  }

  @hear(@letters[at].to, @letters[at].number, :receipt)
  @letters[at].is_confirmed = true
}

test "a router steers and reports by the silences that its packets show" (seed: Int) {
  var rng = random.new(seed)
  policy = Policy {
    high: 9,
    low: 9,
    cooldown: 100,
    helpers: 2,
    counters: 1,
    capacity: each(none, 5),
    timeout: each(none, 10, 40),
  }

  timing = Timing { round_trip: 25, patience: 125 }
  var trial = Trial { node: Node(:router(0), trio, policy, timing), policy }
  for helper in helpers { trial.join(helper) }
  for _ in 0..150 {
    match rng.below(30) {
      0..=8 => trial.request("{rng.below(60)}")
      9..=20 => trial.confirm(edit rng)
      21..=27 => trial.pause([1, 9, 10, 30][rng.below(4)])
      28 => trial.join(helpers[rng.below(2)])
      else => {
        _ = trial.step(:restart)
        trial.restarted = trial.now
        trial.sent = [0, 0, 0]
      }
    }
  }
}
