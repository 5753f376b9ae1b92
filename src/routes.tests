test "new requests take turns, and older ones stay where they are" {
  var routes = Routes()
  expect routes.steer("early") == :home
  routes.add_helper(4, 0)
  routes.add_helper(5, 0)

  for _ in 0..2 {
    expect ["a", "b", "c", "early"].map(id => routes.steer(id))
      == [:helper(5, 0), :home, :helper(4, 0), :home]
  }
}

test "a request goes home with its term, though the same helper joins the next" {
  var routes = Routes()
  routes.add_helper(4, 0)
  expect routes.steer("a") == :helper(4, 0)
  routes.add_helper(4, 1)
  expect routes.steer("a") == :home

  routes.end_term(0)
  expect routes.helpers == [4]
}

test "a helper that joins after its term has ended is ignored" {
  var routes = Routes()
  routes.end_term(0)
  routes.add_helper(4, 0)
  expect routes.steer("a") == :home
}
