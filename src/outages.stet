// When nodes go down, and for how long.
import random
import ./address { Address }
import ./events { Millis, format_time, parse_time }

pub data Outage { node: Address, start: Millis, length: Millis }

// "w2@30+5" takes worker 2 down at 30 s, and restarts it 5 s later.
pub Outage is Shown {
  fn text(self) -> Text {
    "{@node.label()}@{format_time(@start)}+{format_time(@length)}"
  }
}

pub Outage is FromText {
  misfit = "must be a node, a time and a length in seconds, as in w2@30+5"

  fn read(text: Str) -> Outage? {
    (node, times) = text.cut('@')
    (start, length) = (try times).cut('+')
    Outage {
      node: try address.parse(node),
      start: try parse_time(start),
      length: try parse_time(try length),
    }
  }
}

pub data RandomOutages { count: Size, earliest: Millis, latest: Millis, max_length: Millis }

pub fn RandomOutages.draw(self, nodes: [Address], seed: Int) -> List<Outage> {
  var rng = random.stream(seed, 1)  // The network draws from the same seed.
  List.filled_by(@count, _ => Outage {
    node: nodes[rng.below(nodes.size)],
    start: rng.between(@earliest, @latest),
    length: rng.between(0, @max_length),
  })
}
