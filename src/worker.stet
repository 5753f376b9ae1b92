// A worker's rules. It keeps the books of the districts that it's home to, and of those it helps.
import ./address { WorkerId }
import ./book { Book }
import ./events { District, Event, Millis }
import ./layout { Layout, Window }
import ./messages { Message, Spread, WorkerMessage, to_every_router }

pub type Load {
  pub readonly events: Int = 0,
  pub readonly peak: Int = 0,    // the most events in one window
  pub readonly merged: Int = 0,  // the requests that helpers handed back
  window: Window = 0,
  events_in_window: Int = 0,
}

fn Load.count_event(edit self, window: Window) {
  if window != @window {
    @window = window
    @events_in_window = 0
  }

  @events += 1
  @events_in_window += 1
  @peak = max(@peak, @events_in_window)
}

pub type Worker {
  id: WorkerId,
  layout: Layout,
  pub readonly home_books: Map<District, Book> = Map(),
  pub readonly helper_books: Map<Spread, Book> = Map(),
  withdrawn: Set<Spread> = Set(),
  pub readonly load: Load = Load {},
}
  // No request is left behind on a helper that was withdrawn.
  claim every spread, _ in @helper_books { not @withdrawn.has(spread) }

pub fn Worker.new(id: WorkerId, layout: Layout) -> Worker { Worker { id, layout } }

pub fn Worker.handle(edit self, now: Millis, message: WorkerMessage) -> List<Message> {
  match message {
    :record(event) => {
      @load.count_event(@layout.window_at(now))
      @home_books.get_or_insert(event.district, Book()).record(event.id, event.kind)
      []
    }
    :help_with(event, term) => {
      @load.count_event(@layout.window_at(now))
      @help_with(event, Spread { district: event.district, term })
    }
    :recruit(spread) => @join(spread)
    :withdraw(spread) => @leave(spread)
    :merge(district, book) => {
      @load.merged += book.statuses.size
      @home_books.get_or_insert(district, Book()).merge(book)
      []
    }
  }
}

// Routers only steer to a helper that has answered, so one that's down is given no requests.
fn Worker.join(self, spread: Spread) -> List<Message> {
  if @withdrawn.has(spread) { [] } else { to_every_router(@layout, :joined(spread, @id)) }
}

fn Worker.help_with(edit self, event: Event, spread: Spread) -> List<Message> {
  if @withdrawn.has(spread) {
    // The withdrawal overtook this event, so the event follows its request home.
    return [:to_worker(@layout.home(spread.district), :record(event))]
  }

  @helper_books.get_or_insert(spread, Book()).record(event.id, event.kind)
  []
}

// The book isn't lost on the way, since the mailbox saves it until the home confirms it.
fn Worker.leave(edit self, spread: Spread) -> List<Message> {
  @withdrawn.add(spread)
  book = @helper_books.swap_remove(spread) else return []
  [:to_worker(@layout.home(spread.district), :merge(spread.district, book))]
}

// The waiting requests that this worker holds, by district.
pub fn Worker.waiting(self) -> Map<District, Int> {
  var counts = Map<District, Int>()
  for district, book in @home_books { counts[district] = book.waiting }
  for spread, book in @helper_books { counts.get_or_insert(spread.district, 0) += book.waiting }
  counts
}
