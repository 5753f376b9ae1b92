// A router's rules. It reads its share of the events, and steers each to a worker.
import ./events { Event }
import ./layout { Layout }
import ./messages { Message }

pub type Router { layout: Layout }

pub fn Router.new(layout: Layout) -> Router { Router { layout } }

pub fn Router.route(self, event: Event) -> List<Message> {
  [:to_worker(@layout.home(event.district), :record(event))]
}
