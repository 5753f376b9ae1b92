// These tests run the real main on a simulated machine.
import random
import server/scenarios { CommandResult, run_command, start_command }
import ./cases/small_cluster { Cluster, arena, output_of }

const three_riders = """
  # Bo's cancellation comes before the request.
  0 request docks ann
  0.5 cancel docks bo
  1 request docks bo
  2 request arena cy
  3 pickup arena cy
  """

pub fn with_tool(scene: fn()) {
  scenarios.run(main, autostart: false, files: [("three_riders", three_riders)], scene)
}

test "a run prints the counts and the loads" with scenarios {
  expected = """
    district  waiting  workers
    arena           0  w0
    docks           1  w0

    worker  waiting  events  peak  merged
    w0            1       5     2       0

    packets: 20 sent, 0 lost, 0 repeated
    restarts: 0

    """

  with_tool(() => {
    source = each("three_riders", "-", "")
    expect run_command("run --workers 1 --loss 0 --repeats 0 {source}", input: three_riders)
      == CommandResult { stdout: expected }
  })
}

// What a small rush on two workers prints, up to the count of packets.
fn small_rush_tables(options: Str) -> Text {
  input = [
    arena("0.1", "request", "a"),
    arena("0.2", "request", "b"),
    arena("1.1", "request", "c"),
    arena("1.2", "request", "d"),
    arena("1.3", "cancel", "e"),
    arena("1.4", "request", "e"),
    arena("3.5", "pickup", "c"),
  ]

  output_of(options, input, Cluster { workers: 2, high: 2, cooldown: 3s }).cut_text("\npackets").0
}

test "a rush is shown from its start to its end" with scenarios {
  expected = """
     time  district  helpers
    1.001  arena     recruited w0
    5.001  arena     withdrew w0

    district  waiting  workers
    arena           3  w1

    worker  waiting  events  peak  merged
    w0            0       4     3       0
    w1            3       3     2       0

    """

  expect small_rush_tables("") == expected
}

test "--until shows a district while it's spread" with scenarios {
  expected = """
     time  district  helpers
    1.001  arena     recruited w0

    district  waiting  workers
    arena           4  w1 + w0

    worker  waiting  events  peak  merged
    w0            1       3     3       0
    w1            3       3     2       0

    """

  expect small_rush_tables("--until 1.4s") == expected
}

test "--until doesn't end a rush, though messages take long to settle" with scenarios {
  with_tool(() => {
    input = run_command("sample --fans 2000").stdout
    outcome = run_command("run --until 55s {each("--delay 1s", "--outage w0@50+20")}", input: input)
    expect outcome.stdout.count("stadium   recruited") == 1
    expect outcome.stdout.count("withdrew") == 0
  })
}

// A line of the timeline.
data Change { at: events.Millis, is_withdrawal: Bool }

fn timeline(options: Str, input: Str) -> List<Change> {
  outcome = run_command("run {options}", input: input)
  expect outcome.exit_code == 0
  outcome.stdout.lines().filter_map(line => {
    [time, _, verb, ..] = line.words().list() else return none
    Change { at: try events.parse_time(time), is_withdrawal: verb == "withdrew" }
  })
}

test "wherever --until stops, its timeline is true of the whole input" (seed: Int) with scenarios {
  var rng = random.new(seed), input = ""
  traffic = List.filled_by(12, _ => [0, 1, 3, 6][rng.below(4)])
  for second, count in traffic {
    for id in 0..count {
      input += "{second}.{rng.below(1000).zero_pad(3)} request arena {second}-{id}\n"
    }
  }

  until = rng.below(12) * 1000 + [0, 300, 998, 999][rng.below(4)]
  options = "--high 5 --low 2 --cooldown 2s --seed {seed} --loss {[0, 50][rng.below(2)]}"
    + " --delay {[1, 100, 2000][rng.below(3)]}ms --restarts {rng.below(8)} --downtime 6s"
  with_tool(() => {
    changes = timeline("{options} --until {until}ms", input)
    expect changes.filter(change => change.at <= until)
      == timeline(options, input).filter(change => change.at <= until)

    // Each change needs a rush or a cooldown of its own, so take the earliest that there are.
    var next = 0
    for change in changes {
      if change.is_withdrawal {
        played = traffic.first_items(min(change.at, until + 1) / 1000)
        while next + 2 <= played.size and max(played[next], played[next + 1]) >= 2 { next += 1 }
        next += 2
        expect next <= played.size
      } else {
        next += (traffic[next..].find_where(count => count >= 5) else panic("there was no rush"))
          + 1
        expect next * 1000 < change.at
      }
    }
  })
}

// In windows of 2 s, its traffic is 3, 4, 0, 0, 2, 1, 1, 1 and then nothing.
fn slow_rush() -> List<Text> {
  seconds = [0, 1, 1, 2, 2, 3, 3, 8, 9, 10, 12, 14]
  List.filled_by(seconds.size, id => arena("{seconds[id]}", "request", "{id}"))
}

test "helpers come and go by the chosen window, thresholds and cooldown" with scenarios {
  expected = """
      time  district  helpers
     4.001  arena     recruited w0
    16.001  arena     withdrew w0

    """

  cluster = Cluster { workers: 2, high: 4, low: 2, cooldown: each(4001ms, 6s), repeats: 5 }
  expect output_of("--window 2s", slow_rush(), cluster).cut_text("\ndistrict").0 == expected
}

test "each option reaches its own part of the setup" {
  options = Run {
    file: none,
    until: 500ms,
    routers: 2,
    workers: 7,
    window: 11ms,
    high: 13,
    low: 12,
    cooldown: 14ms,
    helpers: 15,
    capacity: 23,
    timeout: 24ms,
    counters: 16,
    loss: 17,
    repeats: 18,
    delay: 19ms,
    outages: [],
    restarts: 20,
    downtime: 21ms,
    seed: 22,
  }

  input = [900, 300].map(at => Event { at, kind: :request, district: "docks", id: "ann" })
  layout = Layout { routers: 2, workers: 7, window_length: 11, until: 500 }
  plan = RandomOutages { count: 20, earliest: 300, latest: 900, max_length: 21 }
  expect options.setup(input) == Setup {
    layout,
    policy: Policy {
      high: 13,
      low: 12,
      cooldown: 14,
      helpers: 15,
      counters: 16,
      capacity: 23,
      timeout: 24,
    },
    faults: Faults { loss: 17, repeats: 18, max_delay: 19 },
    outages: plan.draw(layout.addresses(), 22),
    seed: 22,
  }
}

test "the sample's stadium is spread and folded, the same way each time" with scenarios {
  with_tool(() => {
    input = run_command("sample --fans 2000").stdout
    outcome = run_command("run --restarts 5", input: input)
    expect outcome.stdout.count("stadium   recruited") == 1
    expect outcome.stdout.count("stadium   withdrew") == 1
    expect outcome == run_command("run --restarts 5", input: input)
  })
}

test "chosen and random outages both restart nodes" with scenarios {
  with_tool(() => {
    outcome = run_command("run three_riders --outage r0@50+1 --outage w5@60+1 --restarts 1")
    expect outcome.stdout.ends_with("restarts: 3\n")
  })
}

test "no events give no districts" with scenarios {
  with_tool(() => {
    expect run_command("run").stdout.starts_with("district  waiting  workers\n\n")
  })
}

test "a bad line or a missing file is named, and nothing is printed" with scenarios {
  with_tool(() => {
    expect run_command("run", input: "\n1 request docks\n") == CommandResult {
      exit_code: 1,
      stderr: "hotspot: line 2: expected SECONDS KIND DISTRICT ID\n",
    }

    expect run_command("run x")
      == CommandResult { exit_code: 2, stderr: "hotspot: \"x\": no such file or folder\n" }
  })
}

const bad_options: List<Text> = [
  "--routers 0",
  "--workers 1001",
  "--window 0s",
  "--window 1500us",
  "--low 0",
  "--low 101",
  "--cooldown 0s",
  "--helpers -1",
  "--counters 0",
  "--capacity 0",
  "--capacity 1.5",
  "--timeout 0s",
  "--timeout 1500us",
  "--timeout 86400001ms",
  "--loss 100",
  "--repeats 101",
  "--delay 25h",
  "--outage w2",
  "--outage w6@1+1",
  "--outage r3@1+1",
  "--restarts -1",
]

test "an option that's out of range is named" with scenarios {
  with_tool(() => {
    for option in bad_options {
      outcome = run_command("run three_riders {option}")
      expect outcome.exit_code == 2 and outcome.stdout == ""
      expect outcome.stderr.contains(option.cut(' ').0)
    }
  })
}

test "counters that aren't needed change nothing, however many there are" with scenarios {
  with_tool(() => {
    expect run_command("run three_riders --counters 9223372036854775807")
      == run_command("run three_riders")
  })
}

test "every option either takes an extreme number or refuses it" with scenarios {
  with_tool(() => {
    help = run_command("run --help").stdout
    options = help.lines().filter_map(line => line.strip_prefix("  --")?.words().first())
    expect options.has("until") and options.has("seed")

    number = each(Int.min_value(), 0, 1 << 31, 1 << 56, (1 << 56) + 1, Int.max_value())
    for option in options {
      for unit in ["", "ms"] {
        outcome = run_command("run three_riders --{option} {number}{unit}")
        if outcome.exit_code == 0 {
          expect outcome.stdout.contains("docks           1")
        } else {
          expect outcome.exit_code == 2 and outcome.stderr.contains("--{option}")
        }
      }
    }
  })
}

test "a reader that goes away ends the tool with 141" with scenarios {
  with_tool(() => {
    process = start_command("run three_riders")
    process.close_output()
    expect process.wait_for_exit(1m) == 141
  })
}

test "--until shows the added helpers too" with scenarios {
  input = [
    arena("0.1", "request", "a b c d"),
    arena("1.1", "pickup", "a b c d"),
    arena("1.2", "cancel", "e"),
    arena("1.3", "request", "f g h"),
    arena("2.1", "request", "e"),
    arena("2.2", "request", "i j k l m"),
    arena("3.1", "pickup", "f"),
  ]

  expected = """
     time  district  helpers
    1.001  arena     recruited w2
    2.001  arena     added w3

    district  waiting  workers
    arena           8  w1 + w2 w3

    worker  waiting  events  peak  merged  over
    w0            0       0     0       0     0
    w1            2      10     4       0     2
    w2            4       6     4       0     1
    w3            2       2     2       0     0
    w4            0       0     0       0     0

    packets: 50 sent, 0 lost, 0 repeated
    restarts: 0

    """

  expect output_of("--helpers 1 --capacity 3 --until 2500ms", input) == expected
}

test "a helper that never joined is withdrawn on time" with scenarios {
  input = [
    arena("0.1", "request", "a1 a2 a3 a4"),
    arena("1.1", "request", "b1 b2 b3 b4"),
    arena("2.1", "pickup", "a1"),
    arena("2.2", "cancel", "b1"),
  ]

  expected = """
     time  district  helpers
    1.001  arena     recruited w2
    5.001  arena     withdrew w2

    district  waiting  workers
    arena           6  w1

    worker  waiting  events  peak  merged
    w0            0       0     0       0
    w1            6      10     4       0
    w2            0       0     0       0
    w3            0       0     0       0
    w4            0       0     0       0

    packets: 326 sent, 0 lost, 0 repeated
    restarts: 1

    """

  expect output_of("--helpers 1 --outage w2@0.5+9", input) == expected
}

test "a helper that missed a whole rush comes back to just the next one" with scenarios {
  input = [
    arena("0.1", "request", "a1 a2 a3 a4"),
    arena("6.1", "request", "g1 g2 g3 g4"),
    arena("7.1", "request", "h1 h2"),
    arena("8.1", "request", "i1 i2 i3 i4"),
  ]

  expected = """
      time  district  helpers
     1.001  arena     recruited w2
     4.001  arena     withdrew w2
     7.001  arena     recruited w2
    11.001  arena     withdrew w2

    district  waiting  workers
    arena          14  w1

    worker  waiting  events  peak  merged
    w0            0       0     0       0
    w1           14      11     4       3
    w2            0       3     3       0
    w3            0       0     0       0
    w4            0       0     0       0

    packets: 450 sent, 0 lost, 0 repeated
    restarts: 1

    """

  expect output_of("--helpers 1 --outage w2@0.5+7", input, Cluster { routers: 2 }) == expected
}
