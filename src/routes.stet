// Where one router steers one district's events.
import ./address { WorkerId }
import ./events { RequestId }
import ./messages { Term }
import ./sharing { Sharing }

pub type Holder = home | helper(WorkerId, Term)

pub type Routes {
  pub readonly term: Term = 0,                // Every earlier term is over.
  pub readonly is_spread: Bool = false,       // This term's rush is known to have begun.
  pub readonly helpers: List<WorkerId> = [],  // those that have joined for this term
  first_holders: Map<RequestId, Holder> = Map(),
  turns: Size = 0,  // how many have been taken or passed over
}
  claim @is_spread or @helpers.is_empty()

  // A request that has gone home can't be mistaken for one of a later term.
  claim every _, holder in @first_holders {
    if holder is :helper(_, term) { term <= @term }
  }

pub fn Routes.new() -> Routes { Routes {} }

// Who holds the request now, or none if it's new. The end of a term sends its requests home.
pub fn Routes.holder(self, id: RequestId) -> Holder? {
  first = try @first_holders.get(id)
  if first is :helper(_, term) and term < @term { :home } else { first }
}

// Whether the request was given to a helper whose term is over.
pub fn Routes.has_moved_home(self, id: RequestId) -> Bool {
  @first_holders.get(id) is some(:helper(_, term)) and term < @term
}

// A request's first event, of whatever kind, chooses its holder. So a request goes where the
// cancellation that overtook it went.
pub fn Routes.steer(
  edit self,
  id: RequestId,
  home: WorkerId,
  sharing: Sharing,
  is_silent: fn(WorkerId) -> Bool,
) -> Holder {
  claim if (old self).holder(id) is some(holder) { result == holder }
  claim @holder(id) == result
  claim every other: RequestId { other == id or @holder(other) == (old self).holder(other) }
  claim every other: RequestId { @has_moved_home(other) == (old self).has_moved_home(other) }

  // A new request only goes to a helper that has joined for this term.
  claim if (old self).holder(id) is none and result is :helper(worker, term) {
    term == @term and @helpers.has(worker)
  }

  // Of those that aren't silent, it goes to one that's preferred most, or home if they all are.
  claim if (old self).holder(id) is none {
    worker = if result is :helper(helper, _) { helper } else { home }
    (result is :home or not is_silent(worker)) and every other in @helpers + [home] {
      if not is_silent(other) { not is_silent(worker) and not sharing.prefers(other, worker) }
    }
  }

  claim @term == old @term and @is_spread == old @is_spread and @helpers == old @helpers

  if @holder(id) is some(holder) { return holder }
  proof everyone_gets_a_turn(self, home)
  var chosen = Holder.home
  if @next_turn(home, sharing, is_silent) is some(turn) {
    if @helper_at(turn) is some(worker) { chosen = :helper(worker, @term) }
    @turns = turn + 1
  }

  @first_holders[id] = chosen
  chosen
}

// The helpers take their turns in the order that they joined. Then comes the home's, which is none.
fn Routes.helper_at(self, turn: Int) -> WorkerId? { @helpers.get(turn % (@helpers.size + 1)) }

// One round of turns, wherever it starts, reaches the home and every helper.
proof fn everyone_gets_a_turn(routes: Routes, home: WorkerId) {
  spec count = routes.helpers.size + 1
  claim every worker in routes.helpers + [home] {
    any turn in routes.turns..routes.turns + count { (routes.helper_at(turn) else home) == worker }
  }

  prove every seat, worker in routes.helpers + [home] {
    any turn in routes.turns..routes.turns + count { (routes.helper_at(turn) else home) == worker }
  } by {
    round = routes.turns / count + if seat < routes.turns % count { 1 } else { 0 }
    index_splits(round, seat, count)
  }
}

// The next turn of a worker that may have a new request, or none if they're all silent.
fn Routes.next_turn(
  self,
  home: WorkerId,
  sharing: Sharing,
  is_silent: fn(WorkerId) -> Bool,
) -> Size? {
  claim if result is some(turn) { not is_silent(@helper_at(turn) else home) }
  claim every other_turn in @turns..@turns + @helpers.size + 1 {
    other = @helper_at(other_turn) else home
    if not is_silent(other) {
      result is some(turn) and not sharing.prefers(other, @helper_at(turn) else home)
    }
  }

  var best: Size? = none, fewest = 0
  for turn in @turns..@turns + @helpers.size + 1 {
    // `fewest` is what the worker at `best` was sent.
    invariant if best is some(chosen) {
      worker = @helper_at(chosen) else home
      not is_silent(worker)
        and sharing is :by_fewest_sent(sent)
        and (sent.get(worker) else 0) == fewest
    }

    // No turn so far is preferred to it.
    invariant every other_turn in @turns..turn {
      other = @helper_at(other_turn) else home
      if not is_silent(other) {
        best is some(chosen) and not sharing.prefers(other, @helper_at(chosen) else home)
      }
    }

    worker = @helper_at(turn) else home
    if is_silent(worker) { continue }
    events = match sharing {
      :by_turns => return turn
      :by_fewest_sent(sent) => sent.get(worker) else 0
    }

    if events == 0 { return turn }
    if best is none or events < fewest {
      best = turn
      fewest = events
    }
  }

  best
}

pub fn Routes.begin_term(edit self, term: Term) {
  // News of a term may overtake the withdrawal that ended the one before.
  @advance_to(term)
  if term == @term { @is_spread = true }
}

pub fn Routes.add_helper(edit self, worker: WorkerId, term: Term) {
  claim every id: RequestId { @holder(id) == after_ending((old self).holder(id), term - 1) }
  claim @term == max(old @term, term)
  claim @helpers
    == if term < old @term {
      old @helpers
    } else if term == old @term {
      old @helpers + [worker]
    } else {
      [worker]
    }

  // A helper's news may overtake the lead's.
  @begin_term(term)
  if term == @term { @helpers.push(worker) }
}

pub fn Routes.end_term(edit self, term: Term) {
  claim every id: RequestId { @holder(id) == after_ending((old self).holder(id), term) }
  claim @term == max(old @term, term + 1)
  claim if term < old @term { @helpers == old @helpers } else { @helpers.is_empty() }

  @advance_to(term + 1)
}

// A request only moves when its helper's term ends, and then it moves home.
pub spec fn after_ending(holder: Holder?, ended: Int) -> Holder? {
  if holder is some(:helper(_, term)) and term <= ended { :home } else { holder }
}

fn Routes.advance_to(edit self, term: Term) {
  if term <= @term { return }
  @term = term
  @is_spread = false
  @helpers.clear()
}
