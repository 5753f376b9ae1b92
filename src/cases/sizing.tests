// How many helpers a rush gets, by its own traffic and by what its workers are sent.
import server/scenarios
import ./small_cluster { Cluster, arena, arena_and_stadium, events_in, output_of }

test "--helpers 0 leaves the home over capacity, and nothing is refused" with scenarios {
  input = [
    arena("0.1", "request", "a b c d"),
    arena("1.1", "request", "e f g"),
    arena("2.1", "pickup", "a b c d e"),
  ]

  expected = """
    district  waiting  workers
    arena           2  w1

    worker  waiting  events  peak  merged  over
    w0            0       0     0       0     0
    w1            2      12     5       0     2
    w2            0       0     0       0     0
    w3            0       0     0       0     0
    w4            0       0     0       0     0

    packets: 30 sent, 0 lost, 0 repeated
    restarts: 0

    """

  expect output_of("--helpers 0 --capacity 3", input) == expected
}

test "a rush that outgrows its workers' capacity gets another helper" with scenarios {
  input = [
    arena("0.1", "request", "a b c d e f"),
    arena("1.1", "pickup", "a b c d"),
    arena("1.2", "request", "g h i j"),
    arena("2.1", "request", "k l m"),
  ]

  expected = """
     time  district  helpers
    1.001  arena     recruited w2
    2.001  arena     added w3
    5.001  arena     withdrew w2 w3

    district  waiting  workers
    arena           9  w1

    worker  waiting  events  peak  merged  over
    w0            0       0     0       0     0
    w1            9      11     6       6     2
    w2            0       5     4       0     1
    w3            0       1     1       0     0
    w4            0       0     0       0     0

    packets: 66 sent, 0 lost, 0 repeated
    restarts: 0

    """

  expect output_of("--helpers 1 --capacity 3", input) == expected
}

test "a rush takes all the workers that there are, and the next is sized afresh" with scenarios {
  input = [
    arena("0.1", "request", "a1 a2 a3 a4 a5 a6 a7"),
    arena("1.1", "request", "b1 b2 b3 b4 b5 b6 b7 b8 b9 b10 b11 b12 b13 b14 b15 b16 b17 b18"),
    arena("6.1", "request", "c1 c2 c3 c4"),
  ]

  expected = """
      time  district  helpers
     1.001  arena     recruited w2 w3
     2.001  arena     added w0 w4
     4.001  arena     withdrew w0 w2 w3 w4
     7.001  arena     recruited w2
    10.001  arena     withdrew w2

    district  waiting  workers
    arena          29  w1

    worker  waiting  events  peak  merged  over
    w0            0       0     0       0     0
    w1           29      17     7      12     3
    w2            0       6     6       0     1
    w3            0       6     6       0     1
    w4            0       0     0       0     0

    packets: 118 sent, 0 lost, 0 repeated
    restarts: 0

    """

  expect output_of("--helpers 1 --capacity 3", input) == expected
}

// Both districts have this many requests in each of three windows, and the stadium two more.
fn twin_rushes(count: Int) -> List<Text> {
  [
    arena_and_stadium("0.1", "a", count),
    arena_and_stadium("1.1", "b", count),
    arena_and_stadium("2.1", "c", count),
    "3.1 request stadium d1\n3.1 request stadium d2\n",
  ]
}

test "rushes that overload a shared helper each get another" with scenarios {
  expected = """
     time  district  helpers
    1.001  arena     recruited w0 w1
    1.001  stadium   recruited w0 w6
    2.001  arena     added w2
    2.001  stadium   added w2
    5.001  arena     withdrew w0 w1 w2
    6.001  stadium   withdrew w0 w2 w6

    district  waiting  workers
    arena          18  w7
    stadium        20  w5

    worker  waiting  events  peak  merged  over
    w0            0       5     3       0     1
    w1            0       4     2       0     0
    w2            0       3     2       0     0
    w3            0       0     0       0     0
    w4            0       0     0       0     0
    w5           20      11     6       9     1
    w6            0       5     3       0     1
    w7           18      10     6       8     1

    packets: 144 sent, 0 lost, 0 repeated
    restarts: 0

    """

  expect output_of("--helpers 1 --capacity 2", twin_rushes(6), Cluster { workers: 8 }) == expected
}

test "without a capacity, sharing a helper adds none" with scenarios {
  expected = """
     time  district  helpers
    1.001  arena     recruited w0 w1
    1.001  stadium   recruited w0 w6
    5.001  arena     withdrew w0 w1
    6.001  stadium   withdrew w0 w6

    district  waiting  workers
    arena          18  w7
    stadium        20  w5

    worker  waiting  events  peak  merged
    w0            0       9     4       0
    w1            0       4     2       0
    w2            0       0     0       0
    w3            0       0     0       0
    w4            0       0     0       0
    w5           20      10     6      10
    w6            0       5     2       0
    w7           18      10     6       8

    packets: 130 sent, 0 lost, 0 repeated
    restarts: 0

    """

  expect output_of("--helpers 2", twin_rushes(6), Cluster { workers: 8 }) == expected
}

test "a rush is sized by what all the routers sent its workers" with scenarios {
  expected = """
     time  district  helpers
    1.001  stadium   recruited w0 w6
    1.001  arena     recruited w0
    1.001  arena     added w1
    2.001  stadium   added w2
    2.001  arena     added w2
    3.001  stadium   added w3
    3.001  arena     added w3
    5.001  arena     withdrew w0 w1 w2 w3
    6.001  stadium   withdrew w0 w2 w3 w6

    district  waiting  workers
    arena          36  w7
    stadium        38  w5

    worker  waiting  events  peak  merged  over
    w0            0      12     6       0     2
    w1            0       8     5       0     1
    w2            0       5     5       0     1
    w3            0       0     0       0     0
    w4            0       0     0       0     0
    w5           38      20    12      18     1
    w6            0       9     5       0     1
    w7           36      20    12      16     1

    packets: 292 sent, 0 lost, 0 repeated
    restarts: 0

    """

  expect output_of("--helpers 1 --capacity 4", twin_rushes(12), Cluster { routers: 2, workers: 8 })
    == expected
}

test "a quiet district that shares a rush's home counts toward its size" with scenarios {
  input = [
    arena_and_stadium("0.1", "a", 3),
    arena("0.1", "request", "a4"),
    arena("1.1", "request", "b1 b2 b3"),
  ]
  expected = """
     time  district  helpers
    1.001  arena     recruited w0 w1
    4.001  arena     withdrew w0 w1

    district  waiting  workers
    arena           7  w5
    stadium         3  w5

    worker  waiting  events  peak  merged  over
    w0            0       1     1       0     0
    w1            0       1     1       0     0
    w2            0       0     0       0     0
    w3            0       0     0       0     0
    w4            0       0     0       0     0
    w5           10       8     7       2     1

    packets: 50 sent, 0 lost, 0 repeated
    restarts: 0

    """

  expect output_of("--helpers 1 --capacity 3", input, Cluster { workers: 6 }) == expected
}

test "a shared home's events that just fit the capacity add no helper" with scenarios {
  input = [
    arena_and_stadium("0.1", "a", 2),
    arena("0.1", "request", "a3 a4"),
    arena("1.1", "request", "b1 b2 b3"),
  ]
  expected = """
     time  district  helpers
    1.001  arena     recruited w0
    4.001  arena     withdrew w0

    district  waiting  workers
    arena           7  w5
    stadium         2  w5

    worker  waiting  events  peak  merged  over
    w0            0       2     2       0     0
    w1            0       0     0       0     0
    w2            0       0     0       0     0
    w3            0       0     0       0     0
    w4            0       0     0       0     0
    w5            9       7     6       2     1

    packets: 40 sent, 0 lost, 0 repeated
    restarts: 0

    """

  expect output_of("--helpers 1 --capacity 3", input, Cluster { workers: 6 }) == expected
}

test "a report about another district alone can add a helper" with scenarios {
  // The districts share a home and a lead. These ids send each through a different router.
  input = [
    arena("0.1", "request", "a1 a3 a6 a7"),
    events_in("docks", "0.2", "request", "b3 b4 b5"),
    arena("1.1", "request", "c2 c3 c4"),
  ]

  expected = """
     time  district  helpers
    1.001  arena     recruited w2
    1.001  arena     added w3
    4.001  arena     withdrew w2 w3

    district  waiting  workers
    arena           7  w1
    docks           3  w1

    worker  waiting  events  peak  merged  over
    w0            0       0     0       0     0
    w1           10       8     7       2     1
    w2            0       1     1       0     0
    w3            0       1     1       0     0
    w4            0       0     0       0     0

    packets: 66 sent, 0 lost, 0 repeated
    restarts: 0

    """

  expect output_of("--helpers 1 --capacity 3", input, Cluster { routers: 2 }) == expected
}

test "a router's backlog steers new requests, but adds no helper" with scenarios {
  input = [
    arena("0.1", "request", "a b c d"),
    arena("1.6", "pickup", "a b c"),
    arena("2.6", "request", "e f g h"),
  ]

  expected = """
     time  district  helpers
    1.001  arena     recruited w2
    5.001  arena     withdrew w2

    district  waiting  workers
    arena           5  w1

    worker  waiting  events  peak  merged  over
    w0            0       0     0       0     0
    w1            5       8     4       3     2
    w2            0       3     3       0     0
    w3            0       0     0       0     0
    w4            0       0     0       0     0

    packets: 44 sent, 0 lost, 0 repeated
    restarts: 1

    """

  expect output_of("--helpers 1 --capacity 3 --outage r0@1.5+1", input) == expected
}
