// The command line. Only this module reads or prints.
import cli
import io
import ./events { Event }
import ./layout { Layout, Positive }
import ./network { Faults, LossPercent, Percent }
import ./outages { Outage, RandomOutages }
import ./output
import ./policy { Policy }
import ./sample
import ./simulation { Setup, Simulation }

// Counts waiting riders on a simulated cluster.
type Command =
  | run(Run)        // play events through the cluster, and print the counts and loads
  | sample(Sample)  // print made-up events, in which a stadium empties

// Every router talks to every other node, all in one process.
type NodeCount = Int where 1 <= it <= 1000, "must be from 1 to 1000"

// The upper limit keeps any number of retries within the clock's range.
type Span = Duration
  where 1ms <= it <= 24h and it.micros() % 1000 == 0, "must be whole milliseconds, from 1ms to 24h"

type Time = Duration where it >= 0s, "can't be negative"

data Run {
  file: cli.FileOrDash?,   // lines of SECONDS request|cancel|pickup DISTRICT ID (or standard input)
  until: Time?,            // only play the events up to this time, and report once messages settle
  routers: NodeCount = 3,  // how many routers there are
  workers: NodeCount = 6,  // how many workers there are
  window: Span = 1s,       // traffic and peak loads are counted in windows this long
  high: Positive = 100,    // spread a district that has this many events in a window
  low: Positive = 30,      // fold it back once it has had fewer than this many...
  cooldown: Span = 10s,    // ...in every window for this long
  helpers: Size = 3,       // how many helpers a district gets, where 0 turns spreading off
  capacity: Positive?,     // aim at this many events per worker in a window, though some go over
  timeout: Span?,          // work around a worker that has been silent for this long
  counters: Positive = 8,  // how many districts each router's summary has room for
  loss: LossPercent = 5,   // the percentage of packets that are lost
  repeats: Percent = 5,    // the percentage of the rest that arrive twice
  delay: Span = 50ms,      // the longest that a packet takes
  outages: List<Outage>,   // take a node down, as in w2@30+5 or r0@12.5+1, in seconds
  restarts: u16 = 0,       // how many more outages strike at random, among the events
  downtime: Span = 3s,     // the longest that one of those lasts
  seed: Int = 1,           // the same seed gives the same faults
}
  where outages.all(outage => outage.node.is_among(routers, workers)),
    "--outage names a node that doesn't exist",
    low <= high, "--low is above --high"

data Sample {
  fans: Size = 10_000,  // how many riders leave the stadium
  seed: Int = 1,        // the same seed gives the same events
}

Command is cli.Cli
Sample is cli.Cli
Run is cli.Cli { file as "FILE", outages as "--outage OUTAGE" }

fn Run.setup(self, input: [Event]) -> Setup {
  layout = Layout {
    routers: @routers,
    workers: @workers,
    window_length: @window.ms(),
    until: @until?.ms(),
  }

  Setup {
    layout,
    policy: Policy {
      high: @high,
      low: @low,
      cooldown: @cooldown.ms(),
      helpers: @helpers,
      counters: @counters,
      capacity: @capacity,
      timeout: @timeout?.ms(),
    },
    faults: Faults { loss: @loss, repeats: @repeats, max_delay: @delay.ms() },
    outages: @outages + @random_outages(layout, input),
    seed: @seed,
  }
}

// These are drawn from the whole input, so that --until shows a moment of the same run.
fn Run.random_outages(self, layout: Layout, input: [Event]) -> List<Outage> {
  times = input.map(event => event.at)
  (some(earliest), some(latest)) = (times.min(), times.max()) else return []
  plan = RandomOutages { count: @restarts, earliest, latest, max_length: @downtime.ms() }
  plan.draw(layout.addresses(), @seed)
}

type BadLine { number: Int, problem: events.Problem }

fn read_events(file: cli.FileOrDash?) -> List<Event> {
  var all = List<Event>(), number = 0
  io.reader_or_stdin(file?.path()).each_line(line => {
    number += 1
    parsed = events.parse_line(line) catch problem { fail BadLine { number, problem } }
    if take parsed is some(event) { all.push(event) }
  })

  all
}

fn run(options: Run) -> u8 {
  input = read_events(options.file) catch e {
    return match e {
      BadLine(line) => io.report(1, "hotspot: line {line.number}: {line.problem.message}")
      io.Error(reason) => io.report(2, "hotspot: {reason}")
    }
  }

  setup = options.setup(input)
  var simulation = Simulation(setup, input)
  simulation.finish()
  print(output.describe(simulation))
}

fn print_sample(options: Sample) -> u8 {
  print(sample.evening(options.fans, options.seed).map(event => "{event.line()}\n").join(""))
}

fn print(text: Str) -> u8 {
  io.with_stdout(add => add(text)) catch e {
    return io.report(3, "hotspot: the output is incomplete: {e}")
  }

  0
}

fn main() -> u8 {
  command = cli.read<Command>("hotspot") catch e { return cli.report(e) }
  match command {
    :run(options) => run(options)
    :sample(options) => print_sample(options)
  }
}
