// How long a node has waited for each other node to confirm its letters, hearing nothing from it.
import ./address { Address }
import ./events { Millis }
import ./layout { Positive }

data Wait { letters: Positive, since: Millis }

pub type Waits { by_node: Map<Address, Wait> = Map() }

pub fn Waits.new() -> Waits { Waits {} }

// How many letters the node has yet to confirm.
pub spec fn Waits.letters(self, node: Address) -> Int { @by_node.get(node)?.letters else 0 }

// When the wait for the node began, or none if there's nothing to wait for.
pub fn Waits.since(self, node: Address) -> Millis? { @by_node.get(node)?.since }

pub fn Waits.is_silent(self, node: Address, now: Millis, timeout: Millis) -> Bool {
  @since(node) is some(since) and now - since >= timeout
}

pub fn Waits.silent(self, now: Millis, timeout: Millis) -> List<Address> {
  claim every node: Address { result.has(node) == @is_silent(node, now, timeout) }

  @by_node.keys().filter(node => @is_silent(node, now, timeout))
}

// A further letter doesn't begin the wait again, or a busy node would never be found silent.
pub fn Waits.add_letter(edit self, now: Millis, to: Address) {
  if edit @by_node.get(to) is some(wait) {
    wait.letters += 1
  } else {
    @by_node[to] = Wait { letters: 1, since: now }
  }
}

pub fn Waits.hear(edit self, now: Millis, from: Address, confirms_letter: Bool) {
  edit wait = @by_node.get(from) else return
  wait.since = now
  if not confirms_letter { return }
  if wait.letters > 1 { wait.letters -= 1 } else { _ = @by_node.swap_remove(from) }
}

pub fn Waits.begin_again(edit self, now: Millis) {
  for _, edit wait in @by_node { wait.since = now }
}
