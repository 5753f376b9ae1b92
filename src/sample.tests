test "an evening is in order, and a seed repeats it" {
  all = evening(100, 7)
  expect all.map(event => event.at).is_sorted()
  expect all == evening(100, 7) and all != evening(100, 8)
  expect all.count(event => event.kind == :request and event.district == "stadium") == 460
}
