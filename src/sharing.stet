// How one router shares new requests among those of a district's workers that aren't silent.
import ./address { WorkerId }
import ./layout { Positive }

pub type Sharing =
  | by_turns
  | by_fewest_sent(Map<WorkerId, Size>)  // of all districts' events. Ties take turns.

pub fn Sharing.new(capacity: Positive?) -> Sharing {
  if capacity is none { :by_turns } else { :by_fewest_sent(Map()) }
}

// The worker gets a new request ahead of the other, whoever's turn it is.
pub spec fn Sharing.prefers(self, worker: WorkerId, other: WorkerId) -> Bool {
  self is :by_fewest_sent(sent) and (sent.get(worker) else 0) < (sent.get(other) else 0)
}

pub fn Sharing.count_sent(edit self, worker: WorkerId) {
  if edit self is :by_fewest_sent(sent) { sent.get_or_insert(worker, 0) += 1 }
}

pub fn Sharing.begin_again(edit self) {
  if edit self is :by_fewest_sent(sent) { sent.clear() }
}
