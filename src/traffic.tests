fn arena(count: Int) -> Map<District, Int> { Map.of_pairs([("arena", count)]) }

test "quiet means that the routers' counts add up to less than the threshold" {
  var traffic = Traffic(2)
  traffic.add(Report { router: 0, window: 5, watched: arena(3) })
  traffic.add(Report { router: 1, window: 5, watched: arena(4) })

  expect traffic.is_quiet("arena", 5, 8)
  expect not traffic.is_quiet("arena", 5, 7)
  expect not traffic.is_quiet("docks", 5, 8)
}

test "a missing report or an estimate can show a rush, but not quiet" {
  var traffic = Traffic(2)
  traffic.add(Report { router: 0, window: 5, watched: arena(3) })
  expect traffic.at_least("arena", 5) == 3 and not traffic.is_quiet("arena", 5, 100)

  traffic.add(Report { router: 1, window: 5, estimates: arena(4) })
  expect traffic.at_least("arena", 5) == 7 and not traffic.is_quiet("arena", 5, 100)
}

test "old windows are forgotten" {
  var traffic = Traffic(1)
  for window in 4..=5 {
    traffic.add(Report { router: 0, window, steered: Map.of_pairs([(2, 9)]) })
  }

  traffic.forget_before(5)

  expect traffic.steered_to(2, 4) == 0 and traffic.steered_to(2, 5) == 9
}
