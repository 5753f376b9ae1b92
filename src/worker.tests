import ./events { Kind }

const two_routers = Layout { routers: 2, workers: 4, window_length: 100 }
const rush = RushId { district: "arena", term: 0 }
const home_id = two_routers.home("arena")
const helper_id = (home_id + 1) % 4

fn event(kind: Kind, id: Str) -> Event { Event { at: 0, kind, district: "arena", id } }

test "a recruit tells every router, unless its withdrawal came first" {
  var helper = Worker(helper_id, two_routers)
  joined: messages.RouterMessage = :joined(rush, helper_id)
  expect helper.handle(0, :recruit(rush)) == [:to_router(0, joined), :to_router(1, joined)]
  expect helper.handle(0, :withdraw(rush)).is_empty()
  expect helper.handle(0, :recruit(rush)).is_empty()
}

test "a cancellation that misses its helper still cancels, even if it overtakes the merge" {
  var helper = Worker(helper_id, two_routers), home = Worker(home_id, two_routers)
  for id in ["ann", "bo"] { _ = helper.handle(0, :help_with(event(:request, id), 0)) }
  expect helper.waiting()["arena"] == 2

  var sent = helper.handle(0, :withdraw(rush))
  sent += helper.handle(0, :help_with(event(:cancel, "ann"), 0))
  if each(false, true) { sent.reverse() }
  for message in sent {
    :to_worker(id, body) = message else panic("it's for a worker")
    expect id == home_id and home.handle(0, body).is_empty()
  }

  expect helper.waiting().is_empty()
  expect home.waiting()["arena"] == 1 and home.load.merged == 2
}

test "a helper with nobody waiting sends no hand-back" {
  var helper = Worker(helper_id, two_routers)
  for kind in [Kind.request, :pickup] { _ = helper.handle(0, :help_with(event(kind, "ann"), 0)) }
  _ = helper.handle(0, :help_with(event(:cancel, "bo"), 0))
  expect helper.handle(0, :withdraw(rush)).is_empty()
}

test "a request that both its closing and the withdrawal overtook stays closed" {
  var helper = Worker(helper_id, two_routers)
  _ = helper.handle(0, :help_with(event(each(Kind.cancel, Kind.pickup), "ann"), 0))
  for _ in 0..each(1, 2) { expect helper.handle(0, :withdraw(rush)).is_empty() }

  (ann, bo) = (event(:request, "ann"), event(:request, "bo"))
  expect helper.handle(0, :help_with(ann, 0)) == [:to_worker(home_id, :stale(ann))]
  expect helper.handle(0, :help_with(bo, 0)) == [:to_worker(home_id, :record(bo))]
}

test "a stale request counts in the home's load, and adds no rider" {
  var home = Worker(home_id, two_routers)
  expect home.handle(0, :stale(event(:request, "ann"))).is_empty()
  expect home.waiting().is_empty() and home.load.events == 1
}

test "the peak is the busiest window" {
  var home = Worker(home_id, two_routers)
  for now in [0, 99, 100, 150, 199, 900] { _ = home.handle(now, :record(event(:request, "{now}"))) }
  expect home.load.events == 6 and home.load.peak == 3
}

test "a window is over capacity once, however far over it is" {
  var home = Worker(home_id, two_routers, capacity: 2)
  for now in [0, 99, 100, 150, 199, 900, 901, 902, 903, 904] {
    _ = home.handle(now, :record(event(:request, "{now}")))
  }

  expect home.load.windows_over.keys() == [1, 9] and home.load.events == 10
}
