// What one worker knows of one district's requests.
//
// A request only moves from unknown to waiting to closed. So events can be recorded, and books can
// be merged, in any order and any number of times, with the same result.
import ./events { District, Event, Kind, RequestId }

pub type Status = waiting | closed

// Closed requests stay in `statuses`, or a late request would open one again.
pub type Book {
  pub readonly statuses: Map<RequestId, Status> = Map(),
  pub readonly waiting: Int = 0,
}
  claim @waiting == @statuses.values().count(status => status == :waiting)

pub fn Book.new() -> Book { Book {} }

pub fn Book.knows(self, id: Str) -> Bool { @statuses.has(id) }
pub fn Book.is_closed(self, id: Str) -> Bool { @statuses.get(id) == :closed }
pub spec fn Book.is_waiting(self, id: Str) -> Bool { @statuses.get(id) == :waiting }

// One thing that can be learned of a request: that it exists, or that it's closed. A request is
// waiting if only the first is known, so a count is exact if no fact is lost or made up.
pub data Fact { district: District, id: RequestId, is_closed: Bool }

pub spec fn Fact.follows_from(self, event: Event) -> Bool {
  event.district == @district and event.id == @id and (not @is_closed or event.kind != :request)
}

// The book has to be one of the fact's district.
pub spec fn Fact.is_in(self, book: Book) -> Bool {
  if @is_closed { book.is_closed(@id) } else { book.knows(@id) }
}

pub fn Book.record(edit self, id: RequestId, kind: Kind) {
  claim @knows(id)
  claim @is_closed(id) == (kind != :request or (old self).is_closed(id))
  claim every other: RequestId {
    other == id or @statuses.get(other) == (old @statuses).get(other)
  }

  // A request that comes after its cancellation or pickup, or comes twice, adds no waiting rider.
  claim if (old self).knows(id) { @waiting <= old @waiting }

  @advance(id, if kind == :request { :waiting } else { :closed })
}

pub fn Book.merge(edit self, other: Book) {
  // No request is lost or made up, and one that either book had closed is closed.
  claim every id: RequestId { @knows(id) == ((old self).knows(id) or other.knows(id)) }
  claim every id: RequestId {
    @is_closed(id) == ((old self).is_closed(id) or other.is_closed(id))
  }

  for id, status in other.statuses { @advance(id, status) }
}

// The part of the book that has this status.
pub fn Book.only(self, wanted: Status) -> Book {
  claim every id: RequestId {
    result.statuses.get(id) == if @statuses.get(id) == wanted { some(wanted) } else { none }
  }

  var part = Book()
  for id, status in @statuses {
    if status == wanted { part.advance(id, status) }
  }

  part
}

fn Book.advance(edit self, id: RequestId, status: Status) {
  if @is_closed(id) { return }
  if @knows(id) { @waiting -= 1 }
  @statuses[id] = status
  if status == :waiting { @waiting += 1 }
}
