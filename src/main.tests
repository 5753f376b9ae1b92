// Runs the real main on a simulated machine, to test its input, options and exit codes. What the
// cluster then does is tested in cases/, with a file for each subject.
import server/scenarios { CommandResult, run_command, start_command }

const three_riders = """
  # Bo's cancellation comes before the request.
  0 request docks ann
  0.5 cancel docks bo
  1 request docks bo
  2 request arena cy
  3 pickup arena cy
  """

pub fn with_tool(scene: fn()) {
  scenarios.run(main, autostart: false, files: [("three_riders", three_riders)], scene)
}

test "a run prints the counts and the loads" with scenarios {
  expected = """
    district  waiting  workers
    arena           0  w0
    docks           1  w0

    worker  waiting  events  peak  merged
    w0            1       5     2       0

    packets: 20 sent, 0 lost, 0 repeated
    restarts: 0

    """

  with_tool(() => {
    source = each("three_riders", "-", "")
    expect run_command("run --workers 1 --loss 0 --repeats 0 {source}", input: three_riders)
      == CommandResult { stdout: expected }
  })
}

test "no events give no districts" with scenarios {
  with_tool(() => {
    expect run_command("run").stdout.starts_with("district  waiting  workers\n\n")
  })
}

test "a bad line or a missing file is named, and nothing is printed" with scenarios {
  with_tool(() => {
    expect run_command("run", input: "\n1 request docks\n") == CommandResult {
      exit_code: 1,
      stderr: "hotspot: line 2: expected SECONDS KIND DISTRICT ID\n",
    }

    expect run_command("run x")
      == CommandResult { exit_code: 2, stderr: "hotspot: \"x\": no such file or folder\n" }
  })
}

test "an unknown kind of event is refused, even after a good line" with scenarios {
  input = "# one good line, then a bad one\n1 request arena a\n2 dropoff arena a\n"
  with_tool(() => {
    expect run_command("run", input: input) == CommandResult {
      exit_code: 1,
      stderr: "hotspot: line 3: the kind must be request, cancel or pickup\n",
    }
  })
}

test "a reader that goes away ends the tool with 141" with scenarios {
  with_tool(() => {
    process = start_command("run three_riders")
    process.close_output()
    expect process.wait_for_exit(1m) == 141
  })
}

test "each option reaches its own part of the setup" {
  options = Run {
    file: none,
    until: 500ms,
    routers: 2,
    workers: 7,
    window: 11ms,
    high: 13,
    low: 12,
    cooldown: 14ms,
    helpers: 15,
    capacity: 23,
    timeout: 24ms,
    counters: 16,
    loss: 17,
    repeats: 18,
    delay: 19ms,
    outages: [],
    restarts: 20,
    downtime: 21ms,
    seed: 22,
  }

  input = [900, 300].map(at => Event { at, kind: :request, district: "docks", id: "ann" })
  layout = Layout { routers: 2, workers: 7, window_length: 11, until: 500 }
  plan = RandomOutages { count: 20, earliest: 300, latest: 900, max_length: 21 }
  expect options.setup(input) == Setup {
    layout,
    policy: Policy {
      high: 13,
      low: 12,
      cooldown: 14,
      helpers: 15,
      counters: 16,
      capacity: 23,
      timeout: 24,
    },
    faults: Faults { loss: 17, repeats: 18, max_delay: 19 },
    outages: plan.draw(layout.addresses(), 22),
    seed: 22,
  }
}

test "chosen and random outages both restart nodes" with scenarios {
  with_tool(() => {
    outcome = run_command("run three_riders --outage r0@50+1 --outage w5@60+1 --restarts 1")
    expect outcome.stdout.ends_with("restarts: 3\n")
  })
}

const bad_options: List<Text> = [
  "--routers 0",
  "--workers 1001",
  "--window 0s",
  "--window 1500us",
  "--low 0",
  "--low 101",
  "--cooldown 0s",
  "--helpers -1",
  "--counters 0",
  "--capacity 0",
  "--capacity 1.5",
  "--timeout 0s",
  "--timeout 1500us",
  "--timeout 86400001ms",
  "--loss 100",
  "--repeats 101",
  "--delay 25h",
  "--outage w2",
  "--outage w6@1+1",
  "--outage r3@1+1",
  "--restarts -1",
]

test "an option that's out of range is named" with scenarios {
  with_tool(() => {
    for option in bad_options {
      outcome = run_command("run three_riders {option}")
      expect outcome.exit_code == 2 and outcome.stdout == ""
      expect outcome.stderr.contains(option.cut(' ').0)
    }
  })
}

test "--low can't be above the chosen --high" with scenarios {
  with_tool(() => {
    outcome = run_command("run --high 4 --low 5")
    expect outcome.exit_code == 2 and outcome.stdout == ""
    expect outcome.stderr.contains("--low is above --high")
  })
}

test "counters that aren't needed change nothing, however many there are" with scenarios {
  with_tool(() => {
    expect run_command("run three_riders --counters 9223372036854775807")
      == run_command("run three_riders")
  })
}

test "every option either takes an extreme number or refuses it" with scenarios {
  with_tool(() => {
    help = run_command("run --help").stdout
    options = help.lines().filter_map(line => line.strip_prefix("  --")?.words().first())
    expect options.has("until") and options.has("seed")

    number = each(Int.min_value(), 0, 1 << 31, 1 << 56, (1 << 56) + 1, Int.max_value())
    for option in options {
      for unit in ["", "ms"] {
        outcome = run_command("run three_riders --{option} {number}{unit}")
        if outcome.exit_code == 0 {
          expect outcome.stdout.contains("docks           1")
        } else {
          expect outcome.exit_code == 2 and outcome.stderr.contains("--{option}")
        }
      }
    }
  })
}
