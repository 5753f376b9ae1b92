// Makes up three minutes of a city's evening, in which a stadium empties.
import random
import ./events { Event, Kind }

const districts: List<Text> = [
  "airport", "campus", "docks", "harbor", "hills", "market",
  "midtown", "oldtown", "park", "riverside", "stadium", "station",
]

const evening_length = 180_000
const regulars_per_district = 360
const final_whistle = 30_000

pub fn evening(fans: Size, seed: Int) -> List<Event> {
  var rng = random.new(seed), all = List<Event>()
  for district in districts {
    for number in 0..regulars_per_district {
      at = rng.below(evening_length)
      all += ride(edit rng, Event { at, kind: :request, district, id: "rider{number}" })
    }
  }

  for number in 0..fans {
    // The sum of two draws makes a crowd that swells for 20 seconds, and thins for 20 more.
    at = final_whistle + rng.below(20_000) + rng.below(20_000)
    all += ride(edit rng, Event { at, kind: :request, district: "stadium", id: "fan{number}" })
  }

  all.retain(event => event.at < evening_length)
  all.sort_by_int(event => event.at)
  all
}

// A request, and what becomes of it.
fn ride(edit rng: random.Rng, request: Event) -> List<Event> {
  (kind, wait) = match rng.below(100) {
    0..=79 => (Kind.pickup, rng.between(2_000, 30_000))
    80..=94 => (Kind.cancel, rng.between(1, 10_000))
    95..=97 => {
      // A phone with a bad signal gets its cancellation through first.
      return [Event { ..request, kind: :cancel }, Event { ..request, at: request.at + 500 }]
    }
    else => return [request]
  }

  [request, Event { ..request, kind, at: request.at + wait }]
}
