// A worker's rules. It keeps the books of the districts that it's home to.
import ./book { Book }
import ./events { District, Millis }
import ./layout { Layout, Window }
import ./messages { Message, WorkerMessage }

pub type Load {
  pub readonly events: Int = 0,
  pub readonly peak: Int = 0,  // the most events in one window
  window: Window = 0,
  events_in_window: Int = 0,
}

fn Load.count_event(edit self, window: Window) {
  if window != @window {
    @window = window
    @events_in_window = 0
  }

  @events += 1
  @events_in_window += 1
  @peak = max(@peak, @events_in_window)
}

pub type Worker {
  layout: Layout,
  home_books: Map<District, Book> = Map(),
  pub readonly load: Load = Load {},
}

pub fn Worker.new(layout: Layout) -> Worker { Worker { layout } }

pub fn Worker.handle(edit self, now: Millis, message: WorkerMessage) -> List<Message> {
  match message {
    :record(event) => {
      @load.count_event(@layout.window_at(now))
      @home_books.get_or_insert(event.district, Book()).record(event.id, event.kind)
      []
    }
  }
}

// The waiting requests that this worker holds, by district.
pub fn Worker.waiting(self) -> Map<District, Int> {
  var counts = Map<District, Int>()
  for district, book in @home_books { counts[district] = book.waiting }
  counts
}
