// Watches the nodes of a running cluster for the tests, without asking a lead what it decided.
import ./address { Address, WorkerId }
import ./events { Millis }
import ./messages { Spread }
import ./node { Role }

// A time during which a router steers to a helper, or the helper keeps a book.
pub data Use {
  node: Address,
  spread: Spread,
  helper: WorkerId,
  start: Millis,
  stop: Millis? = none,
}

pub type Observer { pub readonly uses: List<Use> = [] }

pub fn Observer.new() -> Observer { Observer {} }

// Call this after each of a node's steps.
pub fn Observer.look_at(edit self, now: Millis, node: Address, role: Role) {
  var current = helpers_in_use(node, role)
  for edit use in @uses {
    if use.node == node and use.stop is none and not current.swap_remove((use.spread, use.helper)) {
      use.stop = now
    }
  }

  for (spread, helper) in current { @uses.push(Use { node, spread, helper, start: now }) }
}

fn helpers_in_use(node: Address, role: Role) -> Set<(Spread, WorkerId)> {
  var found = Set<(Spread, WorkerId)>()
  if role is :router(router) {
    for district, routes in router.routes {
      for helper in routes.helpers { found.add((Spread { district, term: routes.term }, helper)) }
    }
  } else if role is :worker(worker) and node is :worker(id) {
    for spread, _ in worker.helper_books { found.add((spread, id)) }
  }

  found
}
