// A worker's rules. It keeps the books of the districts that it's home to, and of those it helps.
import ./address { WorkerId }
import ./book { Book, Fact }
import ./events { District, Event, Millis, RequestId }
import ./layout { Layout, Positive, Window }
import ./messages { Message, RushId, Term, WorkerMessage, to_every_router }

// What a worker has taken, for its row of the output. No decision depends on it.
pub type Load {
  pub readonly capacity: Positive?,
  pub readonly events: Int = 0,
  pub readonly peak: Int = 0,                      // the most events in one window
  pub readonly merged: Int = 0,                    // the requests that helpers handed back
  pub readonly windows_over: Set<Window> = Set(),  // those with more events than the capacity
  window: Window = 0,
  events_in_window: Int = 0,
  windows: ProofOnly<List<Window>> = proof_only([]),  // when each event was taken
}
  claim @events == @windows.size
  claim every window in @windows { window <= @window }
  claim @events_in_window == @events_in(@window)
  claim every window: Window { @events_in(window) <= @peak }
  claim any window: Window { @events_in(window) == @peak }
  claim every window: Window {
    @windows_over.has(window) == (@capacity is some(capacity) and @events_in(window) > capacity)
  }

spec fn Load.events_in(self, window: Window) -> Int { @windows.count(each => each == window) }

fn Load.count_event(edit self, window: Window) {
  require window >= @window
  claim @windows == old @windows + [window] and @merged == old @merged

  if window != @window {
    @window = window
    @events_in_window = 0
  }

  @events += 1
  @events_in_window += 1
  @peak = max(@peak, @events_in_window)
  if @capacity is some(capacity) and @events_in_window > capacity { @windows_over.add(window) }
  @windows = proof_only(@windows + [window])
}

pub type Worker {
  id: WorkerId,
  layout: Layout,
  pub readonly home_books: Map<District, Book> = Map(),
  pub readonly helper_books: Map<RushId, Book> = Map(),
  pub readonly withdrawn: Map<RushId, Book> = Map(),  // with the requests that were closed by then
  pub readonly load: Load,
}
  // No waiting request is left behind on a helper that was withdrawn.
  claim every rush, _ in @helper_books { not @withdrawn.has(rush) }
  claim every _, book in @withdrawn {
    every id: RequestId { not book.is_waiting(id) }
  }
  claim every method { @id == old @id and @layout == old @layout }
  claim every method { @load.capacity == old @load.capacity }

pub fn Worker.new(id: WorkerId, layout: Layout, capacity: Positive? = none) -> Worker {
  Worker { id, layout, load: Load { capacity } }
}

pub spec fn Worker.holds_at_home(self, fact: Fact) -> Bool {
  @home_books.get(fact.district) is some(book) and fact.is_in(book)
}

pub spec fn Worker.holds_as_helper(self, fact: Fact, term: Term) -> Bool {
  @helper_books.get(RushId { district: fact.district, term }) is some(book) and fact.is_in(book)
}

pub spec fn Worker.holds_as_closed(self, fact: Fact, term: Term) -> Bool {
  @withdrawn.get(RushId { district: fact.district, term }) is some(book) and fact.is_in(book)
}

pub spec fn Worker.holds(self, fact: Fact) -> Bool {
  @holds_at_home(fact)
    or any term: Term { @holds_as_helper(fact, term) or @holds_as_closed(fact, term) }
}

pub fn Worker.handle(edit self, now: Millis, message: WorkerMessage) -> List<Message> {
  // Whatever the worker knew or was just told, it still knows or has sent on. It makes nothing up.
  claim every fact: Fact {
    (@holds(fact) or result.any(sent => sent.carries(fact)))
      == ((old self).holds(fact) or message.carries(fact))
  }

  // A home book gains just the events and the books that are sent home, and loses nothing.
  claim every fact: Fact {
    @holds_at_home(fact)
      == ((old self).holds_at_home(fact)
        or (message is :record(_) | :merge(_, _) and message.carries(fact)))
  }

  // A helper's book gains just the events of its own rush, until that's withdrawn.
  claim every fact: Fact {
    every term: Term {
      @holds_as_helper(fact, term)
        == (not @withdrawn.has(RushId { district: fact.district, term })
          and ((old self).holds_as_helper(fact, term)
            or (message is :help_with(event, its_term)
              and its_term == term
              and fact.follows_from(event))))
    }
  }

  claim every rush: RushId {
    @withdrawn.has(rush)
      == ((old @withdrawn).has(rush) or (message is :withdraw(ended) and ended == rush))
  }

  // A withdrawn helper remembers just the requests that it had closed, and never forgets them.
  claim every rush, closed in @withdrawn {
    every id: RequestId {
      closed.is_closed(id)
        == (((old @withdrawn).get(rush) is some(before) and before.is_closed(id))
          or ((old @helper_books).get(rush) is some(book) and book.is_closed(id)))
    }
  }

  // It sends the district's home just its waiting requests, if it has any, and then each late
  // event. A late request that it had closed is marked as stale.
  claim match message {
    :withdraw(rush) => if (old @helper_books).get(rush) is some(book) and book.waiting > 0 {
      result is [:to_worker(to, :merge(district, sent))]
        and to == @layout.home(rush.district)
        and district == rush.district
        and every id: RequestId {
          sent.knows(id) == book.is_waiting(id) and not sent.is_closed(id)
        }
    } else {
      result.is_empty()
    }
    :help_with(event, term) => if @withdrawn.get(RushId { district: event.district, term })
        is some(closed) {
      result is [:to_worker(to, body)]
        and to == @layout.home(event.district)
        and if event.kind == :request and closed.is_closed(event.id) {
          body is :stale(sent) and sent == event
        } else {
          body is :record(sent) and sent == event
        }
    } else {
      result.is_empty()
    }
    :recruit(rush) => if @withdrawn.has(rush) {
      result.is_empty()
    } else {
      identical(result, to_every_router(@layout, :joined(rush, @id)))
    }
    :record(_) | :stale(_) | :merge(_, _) => result.is_empty()
  }

  // Nothing that it passes on can bring back a request that it had closed.
  claim if message is :help_with(event, term) {
    closing = Fact { district: event.district, id: event.id, is_closed: true }
    every sent in result {
      if @holds_as_closed(closing, term) and sent.carries(Fact { ..closing, is_closed: false }) {
        sent.carries(closing)
      }
    }
  }

  // Each event counts once in the load, in the window that it's taken, and so does each request
  // in a book that's handed back.
  claim @load.windows
    == if message is :record(_) | :stale(_) | :help_with(_, _) {
      old @load.windows + [now / @layout.window_length]
    } else {
      old @load.windows
    }

  claim @load.merged
    == old @load.merged + if message is :merge(_, book) { book.statuses.size } else { 0 }

  match message {
    :record(event) => {
      @load.count_event(@layout.window_at(now))
      @home_books.get_or_insert(event.district, Book()).record(event.id, event.kind)
      []
    }
    :stale(_) => {
      @load.count_event(@layout.window_at(now))
      []
    }
    :help_with(event, term) => {
      @load.count_event(@layout.window_at(now))
      @help_with(event, RushId { district: event.district, term })
    }
    :recruit(rush) => @join(rush)
    :withdraw(rush) => @leave(rush)
    :merge(district, book) => {
      @load.merged += book.statuses.size
      @home_books.get_or_insert(district, Book()).merge(book)
      []
    }
  }
}

// Routers only steer to a helper that has answered, so one that's down is given no requests.
fn Worker.join(self, rush: RushId) -> List<Message> {
  if @withdrawn.has(rush) { [] } else { to_every_router(@layout, :joined(rush, @id)) }
}

fn Worker.help_with(edit self, event: Event, rush: RushId) -> List<Message> {
  if @withdrawn.get(rush) is some(closed) {
    // The withdrawal overtook this event, so the event follows its request home. If a request's
    // cancellation or pickup overtook it too, only this helper knows that.
    is_stale = event.kind == :request and closed.is_closed(event.id)
    body: WorkerMessage = if is_stale { :stale(event) } else { :record(event) }
    return [:to_worker(@layout.home(rush.district), body)]
  }

  @helper_books.get_or_insert(rush, Book()).record(event.id, event.kind)
  []
}

// The hand-back isn't lost on the way, since the mailbox saves it until the home confirms it.
fn Worker.leave(edit self, rush: RushId) -> List<Message> {
  if @withdrawn.has(rush) { return [] }
  book = @helper_books.swap_remove(rush) else Book()
  @withdrawn[rush] = book.only(:closed)
  if book.waiting == 0 { return [] }
  [:to_worker(@layout.home(rush.district), :merge(rush.district, book.only(:waiting)))]
}

pub spec fn Worker.waiting_in(self, district: District) -> Int {
  (@home_books.get(district)?.waiting else 0)
    + @helper_books.entry_list()
      .sum(entry => if entry.key.district == district { entry.value.waiting } else { 0 })
}

// The waiting requests that this worker holds, by district.
pub fn Worker.waiting(self) -> Map<District, Int> {
  claim every district: District { (result.get(district) else 0) == @waiting_in(district) }

  var counts = Map<District, Int>()
  for district, book in @home_books { counts[district] = book.waiting }
  for rush, book in @helper_books { counts.get_or_insert(rush.district, 0) += book.waiting }
  counts
}
