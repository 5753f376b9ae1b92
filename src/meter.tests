test "a watched district is counted exactly, however crowded the summary is" {
  var meter = Meter(7, 1, ["arena", "park"])
  for district in ["docks", "arena", "docks", "hill", "arena", "docks"] { meter.count(district, 4) }

  expect meter.report(2, [3]) == Report {
    router: 2,
    window: 7,
    estimates: Map.of_pairs([("docks", 2)]),
    watched: Map.of_pairs([("arena", 2), ("park", 0)]),
    steered: Map.of_pairs([(4, 6)]),
    silent: [3],
  }
}

test "a window with no events is only news if a district is watched" {
  expect not Meter(0, 4, []).has_news()
  expect Meter(0, 4, ["arena"]).has_news()
}
