// What a withdrawn helper hands back to the home, and how that shows in `merged`.
import server/scenarios { CommandResult, run_command, write_file }
import /src/main { with_tool }
import ./small_cluster { Cluster, arena, output_of }

// Its helper is given e, g and i, and only i is left waiting.
fn thinning_rush() -> List<Text> {
  [
    arena("0.1", "request", "a b c d"),
    arena("1.1", "request", "e f g h i j"),
    arena("2.1", "pickup", "e f"),
    arena("2.2", "cancel", "g h"),
  ]
}

test "only the riders who are still waiting are handed back" with scenarios {
  expected = """
     time  district  helpers
    1.001  arena     recruited w2
    5.001  arena     withdrew w2

    district  waiting  workers
    arena           6  w1

    worker  waiting  events  peak  merged
    w0            0       0     0       0
    w1            6       9     4       1
    w2            0       5     3       0
    w3            0       0     0       0
    w4            0       0     0       0

    packets: 52 sent, 0 lost, 0 repeated
    restarts: 0

    """

  expect output_of("--helpers 1", thinning_rush()) == expected
}

test "nothing is merged before the withdrawal" with scenarios {
  expected = """
     time  district  helpers
    1.001  arena     recruited w2

    district  waiting  workers
    arena           6  w1 + w2

    worker  waiting  events  peak  merged
    w0            0       0     0       0
    w1            5       9     4       0
    w2            1       5     3       0
    w3            0       0     0       0
    w4            0       0     0       0

    packets: 38 sent, 0 lost, 0 repeated
    restarts: 0

    """

  expect output_of("--helpers 1 --until 2500ms", thinning_rush()) == expected
}

test "a helper that's down at its withdrawal hands back once it hears of it" with scenarios {
  expected = """
     time  district  helpers
    1.001  arena     recruited w2
    5.001  arena     withdrew w2

    district  waiting  workers
    arena           6  w1

    worker  waiting  events  peak  merged
    w0            0       0     0       0
    w1            6       9     4       1
    w2            0       5     3       0
    w3            0       0     0       0
    w4            0       0     0       0

    packets: 147 sent, 0 lost, 0 repeated
    restarts: 1

    """

  expect output_of("--helpers 1 --outage w2@4.5+1.5", thinning_rush()) == expected
}

test "a pickup after the hand-back doesn't lower merged" with scenarios {
  input = thinning_rush() + [arena("7.1", "pickup", "i"), arena("8.1", "cancel", "j")]
  expected = """
     time  district  helpers
    1.001  arena     recruited w2
    5.001  arena     withdrew w2

    district  waiting  workers
    arena           4  w1

    worker  waiting  events  peak  merged
    w0            0       0     0       0
    w1            4      11     4       1
    w2            0       5     3       0
    w3            0       0     0       0
    w4            0       0     0       0

    packets: 60 sent, 0 lost, 0 repeated
    restarts: 0

    """

  expect output_of("--helpers 1", input) == expected
}

test "a helper with nobody waiting costs no packets for a hand-back" with scenarios {
  input = [
    arena("0.1", "request", "a b c d"),
    arena("1.1", "request", "e f g h"),
    arena("2.1", "pickup", "e f g"),
    arena("2.2", "cancel", "h"),
  ]

  expected = """
     time  district  helpers
    1.001  arena     recruited w2
    5.001  arena     withdrew w2

    district  waiting  workers
    arena           4  w1

    worker  waiting  events  peak  merged
    w0            0       0     0       0
    w1            4       8     4       0
    w2            0       4     2       0
    w3            0       0     0       0
    w4            0       0     0       0

    packets: 46 sent, 0 lost, 0 repeated
    restarts: 0

    """

  expect output_of("--helpers 1", input) == expected
}

test "merged adds up over a home's rushes" with scenarios {
  input = [
    arena("0.1", "request", "a b c d"),
    arena("1.1", "request", "e f g h"),
    arena("2.1", "pickup", "e f"),
    arena("6.1", "request", "i j k l"),
    arena("7.1", "request", "m n o p q r"),
    arena("8.1", "cancel", "m n"),
    arena("8.1", "pickup", "g h"),
  ]

  expected = """
      time  district  helpers
     1.001  arena     recruited w2
     5.001  arena     withdrew w2
     7.001  arena     recruited w2
    11.001  arena     withdrew w2

    district  waiting  workers
    arena          12  w1

    worker  waiting  events  peak  merged
    w0            0       0     0       0
    w1           12      17     4       3
    w2            0       7     3       0
    w3            0       0     0       0
    w4            0       0     0       0

    packets: 96 sent, 0 lost, 0 repeated
    restarts: 0

    """

  expect output_of("--helpers 1", input) == expected
}

test "added helpers hand back only their waiting riders too" with scenarios {
  input = [
    arena("0.1", "request", "a b c d"),
    arena("1.1", "request", "e f g h i j k l"),
    arena("2.1", "request", "m n o p q r"),
    arena("3.1", "pickup", "a b e f g h m n o"),
    arena("3.2", "cancel", "k l"),
  ]

  expected = """
     time  district  helpers
    1.001  arena     recruited w2
    2.001  arena     added w3
    4.001  arena     added w4
    6.001  arena     withdrew w2 w3 w4

    district  waiting  workers
    arena           7  w1

    worker  waiting  events  peak  merged  over
    w0            0       0     0       0     0
    w1            7      19     7       2     3
    w2            0       7     3       0     0
    w3            0       3     2       0     0
    w4            0       0     0       0     0

    packets: 122 sent, 0 lost, 0 repeated
    restarts: 0

    """

  expect output_of("--helpers 1 --capacity 3", input, Cluster { routers: 2 }) == expected
}

test "a request that its helper had closed adds no rider after the withdrawal" with scenarios {
  // The helper is given e, and is withdrawn. The request at 6.1 is late, or a repeat.
  closing = arena("1.2", each("cancel", "pickup"), "e")
  input = [
    arena("0.1", "request", "a b c d"),
    each("", arena("1.1", "request", "e")) + closing,
    arena("6.1", "request", "e"),
  ]

  printed = output_of("--helpers 1", input)
  expect printed.contains("arena           4  w1\n")
  expect printed.contains("w1            4       5     4       0\n")
}

test "a request that's listed first is still late, and its helper's cancellation holds"
    with scenarios {
  input = [
    "# This request is listed first, but comes long after its cancellation.\n",
    arena("6.1", "request", "e"),
    "\n",
    arena("0.1", "request", "a b c d"),
    arena("1.1", "pickup", "a b c"),
    arena("1.2", "cancel", "e"),
    arena("1.3", "request", "f g h"),
  ]

  expected = """
     time  district  helpers
    1.001  arena     recruited w2
    4.001  arena     withdrew w2

    district  waiting  workers
    arena           4  w1

    worker  waiting  events  peak  merged
    w0            0       0     0       0
    w1            4      10     5       1
    w2            0       2     2       0
    w3            0       0     0       0
    w4            0       0     0       0

    packets: 48 sent, 0 lost, 0 repeated
    restarts: 0

    """

  with_tool(() => {
    write_file("events", input.join(""))
    cluster = Cluster {}
    expect run_command("run events {cluster.options()} --helpers 1")
      == CommandResult { stdout: expected }
  })
}
