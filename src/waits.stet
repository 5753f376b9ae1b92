// How long a node has waited for each other node to confirm its letters, hearing nothing from it.
import ./address { Address, WorkerId }
import ./events { Millis }
import ./layout { Positive }

data Wait { letters: Positive, since: Millis }

// With no timeout, nobody can be silent, so it keeps no waits.
pub type Waits { pub readonly timeout: Positive?, by_node: Map<Address, Wait> = Map() }
  claim every method { @timeout == old @timeout }

pub fn Waits.new(timeout: Positive? = none) -> Waits { Waits { timeout } }

// How many letters the node has yet to confirm.
pub spec fn Waits.letters(self, node: Address) -> Int { @by_node.get(node)?.letters else 0 }

// When the wait for the node began, or none if there's nothing to wait for.
pub fn Waits.since(self, node: Address) -> Millis? { @by_node.get(node)?.since }

pub fn Waits.is_silent(self, node: Address, now: Millis) -> Bool {
  @timeout is some(timeout) and @since(node) is some(since) and now - since >= timeout
}

pub fn Waits.silent_workers(self, now: Millis) -> List<WorkerId> {
  claim every worker: WorkerId { result.has(worker) == @is_silent(:worker(worker), now) }

  var silent = List<WorkerId>()
  for node, _ in @by_node {
    invariant every worker: WorkerId {
      silent.has(worker) == (@is_silent(:worker(worker), now) and not _rest.has(:worker(worker)))
    }

    if node is :worker(worker) and @is_silent(node, now) { silent.push(worker) }
  }

  silent
}

// A further letter doesn't begin the wait again, or a busy node would never be found silent.
pub fn Waits.add_letter(edit self, now: Millis, to: Address) {
  if @timeout is none { return }
  if edit @by_node.get(to) is some(wait) {
    wait.letters += 1
  } else {
    @by_node[to] = Wait { letters: 1, since: now }
  }
}

pub fn Waits.hear(edit self, now: Millis, from: Address, confirms_letter: Bool) {
  if @timeout is none { return }
  edit wait = @by_node.get(from) else return
  wait.since = now
  if not confirms_letter { return }
  if wait.letters > 1 { wait.letters -= 1 } else { _ = @by_node.swap_remove(from) }
}

pub fn Waits.begin_again(edit self, now: Millis) {
  for _, edit wait in @by_node { wait.since = now }
}
