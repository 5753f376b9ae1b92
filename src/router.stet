// A router's rules. It reads its share of the events, and steers each to a worker.
import ./events { District, Event }
import ./layout { Layout }
import ./messages { Message, RouterMessage }
import ./routes { Routes }

pub type Router { layout: Layout, routes: Map<District, Routes> = Map() }

pub fn Router.new(layout: Layout) -> Router { Router { layout } }

pub fn Router.route(edit self, event: Event) -> List<Message> {
  match @routes.get_or_insert(event.district, Routes()).steer(event.id) {
    :home => [:to_worker(@layout.home(event.district), :record(event))]
    :helper(worker, term) => [:to_worker(worker, :help_with(event, term))]
  }
}

pub fn Router.handle(edit self, message: RouterMessage) -> List<Message> {
  match message {
    :joined(spread, worker) => {
      @routes.get_or_insert(spread.district, Routes()).add_helper(worker, spread.term)
      []
    }
    :withdraw(spread) => {
      @routes.get_or_insert(spread.district, Routes()).end_term(spread.term)
      []
    }
  }
}
