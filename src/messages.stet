// What the nodes say to each other. Each message arrives once, but they may come in any order.
import ./address { Address, RouterId, WorkerId }
import ./book { Book, Fact }
import ./events { District, Event }
import ./layout { Layout }
import ./meter { Report }

// The times that a district is spread are numbered from 0, so that a late message about one rush
// can't be taken for part of the next.
pub type Term = Int
pub data RushId { district: District, term: Term }

// A request is stale if a withdrawn helper was given an earlier event with its id. It's a repeat or
// already closed, so it adds no rider, but the home's own book may not show that.
pub type WorkerMessage =
  | record(Event)           // from a router to a district's home
  | stale(Event)            // to a district's home, which only counts it in its load
  | help_with(Event, Term)  // from a router to a helper
  | recruit(RushId)
  | withdraw(RushId)
  | merge(District, Book)  // a helper's waiting requests, to the district's home

pub spec fn WorkerMessage.carries(self, fact: Fact) -> Bool {
  match self {
    :record(event) | :help_with(event, _) => fact.follows_from(event)
    :merge(district, book) => district == fact.district and fact.is_in(book)
    :stale(_) | :recruit(_) | :withdraw(_) => false
  }
}

pub type RouterMessage =
  | report(Report)            // to the lead of a district that's in it
  | begin(RushId)             // from the district's lead, when it recruits the first helpers
  | joined(RushId, WorkerId)  // from a helper
  | withdraw(RushId)          // from the district's lead

pub type Message = to_worker(WorkerId, WorkerMessage) | to_router(RouterId, RouterMessage)

pub spec fn Message.carries(self, fact: Fact) -> Bool {
  self is :to_worker(_, body) and body.carries(fact)
}

pub fn Message.receiver(self) -> Address {
  match self {
    :to_worker(id, _) => :worker(id)
    :to_router(id, _) => :router(id)
  }
}

pub fn to_every_router(layout: Layout, body: RouterMessage) -> List<Message> {
  claim result.size == layout.routers
  claim every id, message in result { identical(message, Message.to_router(id, body)) }

  List.filled_by(layout.routers, id => Message.to_router(id, body))
}
