// What --until shows of a run that's under way.
import random
import server/scenarios { run_command }
import /src/events
import /src/main { with_tool }
import ./folding { small_rush_tables }
import ./small_cluster { arena, output_of }

test "--until shows a district while it's spread" with scenarios {
  expected = """
     time  district  helpers
    1.001  arena     recruited w0

    district  waiting  workers
    arena           4  w1 + w0

    worker  waiting  events  peak  merged
    w0            1       3     3       0
    w1            3       3     2       0

    """

  expect small_rush_tables("--until 1.4s") == expected
}

test "--until shows the added helpers too" with scenarios {
  input = [
    arena("0.1", "request", "a b c d"),
    arena("1.1", "pickup", "a b c d"),
    arena("1.2", "cancel", "e"),
    arena("1.3", "request", "f g h"),
    arena("2.1", "request", "e"),
    arena("2.2", "request", "i j k l m"),
    arena("3.1", "pickup", "f"),
  ]

  expected = """
     time  district  helpers
    1.001  arena     recruited w2
    2.001  arena     added w3

    district  waiting  workers
    arena           8  w1 + w2 w3

    worker  waiting  events  peak  merged  over
    w0            0       0     0       0     0
    w1            2      10     4       0     2
    w2            4       6     4       0     1
    w3            2       2     2       0     0
    w4            0       0     0       0     0

    packets: 50 sent, 0 lost, 0 repeated
    restarts: 0

    """

  expect output_of("--helpers 1 --capacity 3 --until 2500ms", input) == expected
}

test "--until doesn't end a rush, though messages take long to settle" with scenarios {
  with_tool(() => {
    input = run_command("sample --fans 2000").stdout
    outcome = run_command("run --until 55s {each("--delay 1s", "--outage w0@50+20")}", input: input)
    expect outcome.stdout.count("stadium   recruited") == 1
    expect outcome.stdout.count("withdrew") == 0
  })
}

// A line of the timeline.
data Change { at: events.Millis, is_withdrawal: Bool }

fn timeline(options: Str, input: Str) -> List<Change> {
  outcome = run_command("run {options}", input: input)
  expect outcome.exit_code == 0
  outcome.stdout.lines().filter_map(line => {
    [time, _, verb, ..] = line.words().list() else return none
    Change { at: try events.parse_time(time), is_withdrawal: verb == "withdrew" }
  })
}

test "wherever --until stops, its timeline is true of the whole input" (seed: Int) with scenarios {
  var rng = random.new(seed), input = ""
  traffic = List.filled_by(12, _ => [0, 1, 3, 6][rng.below(4)])
  for second, count in traffic {
    for id in 0..count {
      input += arena("{second}.{rng.below(1000).zero_pad(3)}", "request", "{second}-{id}")
    }
  }

  until = rng.below(12) * 1000 + [0, 300, 998, 999][rng.below(4)]
  options = "--high 5 --low 2 --cooldown 2s --seed {seed} --loss {[0, 50][rng.below(2)]}"
    + " --delay {[1, 100, 2000][rng.below(3)]}ms --restarts {rng.below(8)} --downtime 6s"
  with_tool(() => {
    changes = timeline("{options} --until {until}ms", input)
    expect changes.filter(change => change.at <= until)
      == timeline(options, input).filter(change => change.at <= until)

    // Each change needs a rush or a cooldown of its own, so take the earliest that there are.
    var next = 0
    for change in changes {
      if change.is_withdrawal {
        played = traffic.first_items(min(change.at, until + 1) / 1000)
        while next + 2 <= played.size and max(played[next], played[next + 1]) >= 2 { next += 1 }
        next += 2
        expect next <= played.size
      } else {
        next += (traffic[next..].find_where(count => count >= 5) else panic("there was no rush"))
          + 1
        expect next * 1000 < change.at
      }
    }
  })
}
