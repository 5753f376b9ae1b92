// The home is worker 0, and no worker is silent.
fn Routes.steer_by_turns(edit self, id: RequestId) -> Holder {
  @steer(id, 0, :by_turns, _ => false)
}

test "new requests take turns, and older ones stay where they are" {
  var routes = Routes()
  expect routes.steer_by_turns("early") == :home
  routes.add_helper(4, 0)
  routes.add_helper(5, 0)

  for _ in 0..2 {
    expect ["a", "b", "c", "early"].map(id => routes.steer_by_turns(id))
      == [:helper(5, 0), :home, :helper(4, 0), :home]
  }
}

test "a silent worker's turn is passed over" {
  var routes = Routes()
  for helper in [4, 5] { routes.add_helper(helper, 0) }
  expect ["a", "b", "c", "d"].map(id => routes.steer(id, 0, :by_turns, worker => worker == 4))
    == [:helper(5, 0), :home, :helper(5, 0), :home]
}

test "a request goes home with its term, though the same helper joins the next" {
  var routes = Routes()
  routes.add_helper(4, 0)
  expect routes.steer_by_turns("a") == :helper(4, 0)
  routes.add_helper(4, 1)
  expect routes.steer_by_turns("a") == :home

  routes.end_term(0)
  expect routes.helpers == [4]
}

test "a helper that joins after its term has ended is ignored" {
  var routes = Routes()
  routes.end_term(0)
  routes.add_helper(4, 0)
  expect routes.steer_by_turns("a") == :home
}

// Who gets six new requests, if the home and two helpers stay at these counts of events sent.
fn six_holders(sent: [Size], silent: [WorkerId]) -> List<WorkerId> {
  var routes = Routes()
  for helper in [1, 2] { routes.add_helper(helper, 0) }
  sharing = Sharing.by_fewest_sent(Map.of([0, 1, 2], worker => (worker, sent[worker])))
  List.filled_by(6, id => {
    holder = routes.steer("{id}", 0, sharing, worker => silent.has(worker))
    if holder is :helper(worker, _) { worker } else { 0 }
  })
}

test six_holders {
  [3, 3, 3], []        => [1, 2, 0, 1, 2, 0]
  [2, 3, 3], []        => [0, 0, 0, 0, 0, 0]
  [3, 3, 0], []        => [2, 2, 2, 2, 2, 2]
  [3, 2, 2], []        => [1, 2, 1, 2, 1, 2]
  [0, 3, 0], []        => [2, 0, 2, 0, 2, 0]
  [0, 0, 0], [1]       => [2, 0, 2, 0, 2, 0]
  [0, 0, 0], [0]       => [1, 2, 1, 2, 1, 2]
  [9, 0, 8], [1]       => [2, 2, 2, 2, 2, 2]
  [0, 0, 0], [0, 1, 2] => [0, 0, 0, 0, 0, 0]
}
