// When a district is spread, and when it's folded back.
import server/scenarios { run_command }
import /src/main { with_tool }
import ./small_cluster { Cluster, arena, events_in, output_of }

// What a small rush on two workers prints, up to the count of packets.
pub fn small_rush_tables(options: Str) -> Text {
  input = [
    arena("0.1", "request", "a"),
    arena("0.2", "request", "b"),
    arena("1.1", "request", "c"),
    arena("1.2", "request", "d"),
    arena("1.3", "cancel", "e"),
    arena("1.4", "request", "e"),
    arena("3.5", "pickup", "c"),
  ]

  output_of(options, input, Cluster { workers: 2, high: 2, cooldown: 3s }).cut_text("\npackets").0
}

test "a rush is shown from its start to its end" with scenarios {
  expected = """
     time  district  helpers
    1.001  arena     recruited w0
    5.001  arena     withdrew w0

    district  waiting  workers
    arena           3  w1

    worker  waiting  events  peak  merged
    w0            0       4     3       0
    w1            3       3     2       0

    """

  expect small_rush_tables("") == expected
}

// In windows of 2 s, its traffic is 3, 4, 0, 0, 2, 1, 1, 1 and then nothing.
fn slow_rush() -> List<Text> {
  seconds = [0, 1, 1, 2, 2, 3, 3, 8, 9, 10, 12, 14]
  List.filled_by(seconds.size, id => arena("{seconds[id]}", "request", "{id}"))
}

test "helpers come and go by the chosen window, thresholds and cooldown" with scenarios {
  expected = """
      time  district  helpers
     4.001  arena     recruited w0
    16.001  arena     withdrew w0

    """

  cluster = Cluster { workers: 2, high: 4, low: 2, cooldown: each(4001ms, 6s), repeats: 5 }
  expect output_of("--window 2s", slow_rush(), cluster).cut_text("\ndistrict").0 == expected
}

test "a rush is missed if another district crowds it in the summary" with scenarios {
  input = [arena("0.1", "request", "a b c d"), events_in("docks", "0.2", "request", "a")]
  expected = """
    district  waiting  workers
    arena           4  w1
    docks           1  w1

    worker  waiting  events  peak  merged
    w0            0       0     0       0
    w1            5       5     5       0
    w2            0       0     0       0
    w3            0       0     0       0
    w4            0       0     0       0

    packets: 12 sent, 0 lost, 0 repeated
    restarts: 0

    """

  expect output_of("--helpers 1 --counters 1", input) == expected
}

test "a helper that never joined is withdrawn on time" with scenarios {
  input = [
    arena("0.1", "request", "a1 a2 a3 a4"),
    arena("1.1", "request", "b1 b2 b3 b4"),
    arena("2.1", "pickup", "a1"),
    arena("2.2", "cancel", "b1"),
  ]

  expected = """
     time  district  helpers
    1.001  arena     recruited w2
    5.001  arena     withdrew w2

    district  waiting  workers
    arena           6  w1

    worker  waiting  events  peak  merged
    w0            0       0     0       0
    w1            6      10     4       0
    w2            0       0     0       0
    w3            0       0     0       0
    w4            0       0     0       0

    packets: 326 sent, 0 lost, 0 repeated
    restarts: 1

    """

  expect output_of("--helpers 1 --outage w2@0.5+9", input) == expected
}

test "a helper that missed a whole rush comes back to just the next one" with scenarios {
  input = [
    arena("0.1", "request", "a1 a2 a3 a4"),
    arena("6.1", "request", "g1 g2 g3 g4"),
    arena("7.1", "request", "h1 h2"),
    arena("8.1", "request", "i1 i2 i3 i4"),
  ]

  expected = """
      time  district  helpers
     1.001  arena     recruited w2
     4.001  arena     withdrew w2
     7.001  arena     recruited w2
    11.001  arena     withdrew w2

    district  waiting  workers
    arena          14  w1

    worker  waiting  events  peak  merged
    w0            0       0     0       0
    w1           14      11     4       3
    w2            0       3     3       0
    w3            0       0     0       0
    w4            0       0     0       0

    packets: 450 sent, 0 lost, 0 repeated
    restarts: 1

    """

  expect output_of("--helpers 1 --outage w2@0.5+7", input, Cluster { routers: 2 }) == expected
}

test "the sample's stadium is spread and folded, the same way each time" with scenarios {
  with_tool(() => {
    input = run_command("sample --fans 2000").stdout
    outcome = run_command("run --restarts 5", input: input)
    expect outcome.stdout.count("stadium   recruited") == 1
    expect outcome.stdout.count("stadium   withdrew") == 1
    expect outcome == run_command("run --restarts 5", input: input)
  })
}
