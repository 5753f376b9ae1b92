// A Misra-Gries frequency summary: a few counters that find the heavy districts among any number.
import ./events { District }

// Counters are only made as they're needed, so there's no upper limit.
pub type CounterLimit = Int where it >= 0

spec fn times_in(history: [District], district: District) -> Int {
  history.count(seen => seen == district)
}

pub type Summary {
  pub readonly counters: CounterLimit,
  pub readonly counts: Map<District, Int> = Map(),
  rounds: Int = 0,  // how many times every counter has been lowered
  history: ProofOnly<List<District>> = proof_only([]),
}
  claim @counts.size <= @counters
  claim every _, count in @counts { count >= 1 }

  // An estimate is never too high, and is low by at most `rounds`.
  claim every district: District {
    @estimate(district) <= times_in(@history, district) <= @estimate(district) + @rounds
  }

  // So it's low by at most one in `counters + 1` of all the events.
  claim @rounds * (@counters + 1) + @counts.values().sum() == @history.size

pub fn Summary.new(counters: CounterLimit) -> Summary {
  claim result.history.size == 0 and result.counters == counters
  claim every district: District { result.times_given(district) == 0 }

  Summary { counters }
}

pub spec fn Summary.times_given(self, district: District) -> Int { times_in(@history, district) }

pub fn Summary.estimate(self, district: District) -> Int { @counts.get(district) else 0 }

pub fn Summary.add(edit self, district: District) {
  claim @history == old @history + [district] and @counters == old @counters
  claim every other: District {
    @times_given(other) == (old self).times_given(other) + if other == district { 1 } else { 0 }
  }

  @history = proof_only(@history + [district])
  prove every other: District {
    times_in(@history, other)
      == times_in(old @history, other) + if other == district { 1 } else { 0 }
  }

  if @counts.has(district) or @counts.size < @counters {
    @counts[district] = (@counts.get(district) else 0) + 1
  } else {
    // There's no room, so this event cancels out one event of each district that has a counter.
    lower_all(edit @counts)
    @rounds += 1
  }
}

fn lower_all(edit counts: Map<District, Int>) {
  proved require every _, count in counts { count >= 1 }
  claim every district: District {
    (counts.get(district) else 0) == max(((old counts).get(district) else 0) - 1, 0)
  }

  claim counts.values().sum() == (old counts).values().sum() - (old counts).size

  for _, edit count in counts { count -= 1 }
  counts.retain((_, count) => count > 0)
}
