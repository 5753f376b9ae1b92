// How --timeout works around a home or a helper that's silent.
import server/scenarios
import ./small_cluster { Cluster, arena, arena_and_stadium, events_in, output_of }

test "a helper that goes silent is replaced, and shares the work again once it's back"
    with scenarios {
  input = [
    arena("0.1", "request", "a b c d"),
    arena("1.1", "request", "e f"),
    arena("1.5", "request", "g h"),
    arena("2.1", "pickup", "e f"),
    arena("2.2", "request", "i j"),
    arena("3.5", "request", "k l m"),
  ]

  expected = """
     time  district  helpers
    1.001  arena     recruited w2
    2.001  arena     added w3
    6.001  arena     withdrew w2 w3

    district  waiting  workers
    arena          11  w1

    worker  waiting  events  peak  merged
    w0            0       0     0       0
    w1           11      10     4       3
    w2            0       3     3       0
    w3            0       2     1       0
    w4            0       0     0       0

    packets: 269 sent, 0 lost, 0 repeated
    restarts: 1

    """

  expect output_of("--helpers 1 --timeout 300ms --outage w2@1.05+1.95", input) == expected
}

test "a helper that never confirms its recruitment is replaced in the next busy window"
    with scenarios {
  input = [
    arena("0.1", "request", "a1 a2 a3 a4 a5 a6 a7"),
    arena("1.1", "request", "b c"),
    arena("2.1", "request", "d1 d2 d3 d4 d5 d6 d7 d8"),
  ]

  expected = """
     time  district  helpers
    1.001  arena     recruited w2 w3
    3.001  arena     added w4
    5.001  arena     withdrew w2 w3 w4

    district  waiting  workers
    arena          17  w1

    worker  waiting  events  peak  merged  over
    w0            0       0     0       0     0
    w1           17      12     7       5     2
    w2            0       0     0       0     0
    w3            0       5     4       0     1
    w4            0       0     0       0     0

    packets: 189 sent, 0 lost, 0 repeated
    restarts: 1

    """

  expect output_of("--helpers 1 --capacity 3 --timeout 300ms --outage w2@0.5+3", input) == expected
}

test "a rush whose home is silent gets an extra helper from the start" with scenarios {
  input = [
    arena("0.1", "request", "a b c d"),
    arena("1.1", "request", "e f"),
    arena("1.2", "cancel", "a"),
    arena("2.5", "request", "g h i"),
  ]

  expected = """
     time  district  helpers
    1.001  arena     recruited w2 w3
    5.001  arena     withdrew w2 w3

    district  waiting  workers
    arena           8  w1

    worker  waiting  events  peak  merged
    w0            0       0     0       0
    w1            8       6     6       4
    w2            0       2     1       0
    w3            0       2     1       0
    w4            0       0     0       0

    packets: 603 sent, 0 lost, 0 repeated
    restarts: 1

    """

  expect output_of("--helpers 1 --timeout 300ms --outage w1@0+2.2", input) == expected
}

test "a silent home gets no helper for districts that have no rush" with scenarios {
  input = [arena_and_stadium("0.1", "a", 3), arena_and_stadium("1.1", "b", 3)]
  expected = """
    district  waiting  workers
    arena           6  w1
    stadium         6  w0

    worker  waiting  events  peak  merged
    w0            6       6     3       0
    w1            6       6     6       0
    w2            0       0     0       0
    w3            0       0     0       0
    w4            0       0     0       0

    packets: 706 sent, 0 lost, 0 repeated
    restarts: 1

    """

  expect output_of("--helpers 1 --timeout 300ms --outage w1@0+2.5", input, Cluster { routers: 2 })
    == expected
}

// Each of two routers has half of both rushes. r0 sees the hill first, and r1 the arena.
fn rushes_in_opposite_orders() -> List<Text> {
  [
    events_in("hill", "0.1", "request", "a2 a3"),
    arena("0.15", "request", "a1 a3"),
    arena("0.2", "request", "b3 b6"),
    events_in("hill", "0.25", "request", "b4 b7"),
  ]
}

test "with nobody silent, rushes begin in the order of the report that completes them"
    with scenarios {
  expected = """
     time  district  helpers
    1.001  arena     recruited w2
    1.001  hill      recruited w0
    4.001  arena     withdrew w2
    4.001  hill      withdrew w0

    district  waiting  workers
    arena           4  w1
    hill            4  w4

    worker  waiting  events  peak  merged
    w0            0       0     0       0
    w1            4       4     4       0
    w2            0       0     0       0
    w3            0       0     0       0
    w4            4       4     4       0

    packets: 64 sent, 0 lost, 0 repeated
    restarts: 0

    """

  options = "--helpers 1 --timeout 300ms"
  expect output_of(options, rushes_in_opposite_orders(), Cluster { routers: 2 }) == expected
}

test "with a silent worker, they begin in the order of the first router's report" with scenarios {
  expected = """
     time  district  helpers
    1.001  hill      recruited w0
    1.001  arena     recruited w2 w3
    4.001  hill      withdrew w0
    4.001  arena     withdrew w2 w3

    district  waiting  workers
    arena           4  w1
    hill            4  w4

    worker  waiting  events  peak  merged
    w0            0       0     0       0
    w1            4       4     4       0
    w2            0       0     0       0
    w3            0       0     0       0
    w4            4       4     4       0

    packets: 482 sent, 0 lost, 0 repeated
    restarts: 1

    """

  options = "--helpers 1 --timeout 300ms --outage w1@0+1.5"
  expect output_of(options, rushes_in_opposite_orders(), Cluster { routers: 2 }) == expected
}
