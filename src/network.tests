test "a network with no faults delivers each packet once" (seed: Int) {
  var network = Network(Faults { loss: 0, repeats: 0, max_delay: 1 }, seed)
  for _ in 0..100 { expect network.carry() == [1] }
}

test "faults come at the chosen rates, and are counted" {
  var network = Network(Faults { loss: 20, repeats: 50, max_delay: 30 }, 1), delays = List<Millis>()
  for _ in 0..10_000 { delays += network.carry() }

  expect network.sent == 10_000
  expect 1800 < network.lost < 2200
  expect 3800 < network.repeated < 4200
  expect delays.size == network.sent - network.lost + network.repeated
  expect delays.min() == 1 and delays.max() == 30
}
