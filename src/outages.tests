test "an outage is a node, a start and a length" {
  outage = Outage { node: :worker(2), start: 30_000, length: 500 }
  expect Outage.read("w2@30+0.5") == outage
  expect Outage.read("{outage}") == outage
  expect Outage.read("r0@0+0")?.node == :router(0)
  expect Outage.read(each("", "w2", "w2@30", "x2@30+5", "w@30+5", "w-1@30+5", "w2@30+-5")) is none
}

test "random outages keep to their limits" (seed: Int) {
  plan = RandomOutages { count: 20, earliest: 10, latest: 12, max_length: 3 }
  drawn = plan.draw([:router(0), :worker(0)], seed)
  expect drawn.size == 20
  expect drawn.all(outage => 10 <= outage.start <= 12 and 0 <= outage.length <= 3)
}
