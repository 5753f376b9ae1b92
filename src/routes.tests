// The home is worker 0, and no worker has any load.
fn Routes.steer_idle(edit self, id: RequestId) -> Holder { @steer(id, 0, _ => 0) }

test "new requests take turns, and older ones stay where they are" {
  var routes = Routes()
  expect routes.steer_idle("early") == :home
  routes.add_helper(4, 0)
  routes.add_helper(5, 0)

  for _ in 0..2 {
    expect ["a", "b", "c", "early"].map(id => routes.steer_idle(id))
      == [:helper(5, 0), :home, :helper(4, 0), :home]
  }
}

test "a request goes home with its term, though the same helper joins the next" {
  var routes = Routes()
  routes.add_helper(4, 0)
  expect routes.steer_idle("a") == :helper(4, 0)
  routes.add_helper(4, 1)
  expect routes.steer_idle("a") == :home

  routes.end_term(0)
  expect routes.helpers == [4]
}

test "a helper that joins after its term has ended is ignored" {
  var routes = Routes()
  routes.end_term(0)
  routes.add_helper(4, 0)
  expect routes.steer_idle("a") == :home
}

// Who gets six new requests, if the home and two helpers keep these loads. A silent one has none.
fn six_holders(loads: [Size?]) -> List<WorkerId> {
  var routes = Routes()
  for helper in [1, 2] { routes.add_helper(helper, 0) }
  List.filled_by(6, id => {
    if routes.steer("{id}", 0, worker => loads[worker]) is :helper(worker, _) { worker } else { 0 }
  })
}

test six_holders {
  [3, 3, 3]          => [1, 2, 0, 1, 2, 0]
  [2, 3, 3]          => [0, 0, 0, 0, 0, 0]
  [3, 3, 0]          => [2, 2, 2, 2, 2, 2]
  [3, 2, 2]          => [1, 2, 1, 2, 1, 2]
  [0, 3, 0]          => [2, 0, 2, 0, 2, 0]
  [0, none, 0]       => [2, 0, 2, 0, 2, 0]
  [none, 0, 0]       => [1, 2, 1, 2, 1, 2]
  [9, none, 8]       => [2, 2, 2, 2, 2, 2]
  [none, none, none] => [0, 0, 0, 0, 0, 0]
}
