type Place = arena | docks | hill | park | quay
type Small = Int where 0 <= it <= 5

test "an estimate is never high, and is low by a bounded share" (
  places: List<Place>,
  counters: Small,
) {
  var summary = Summary(counters)
  for place in places { summary.add(place.name) }

  expect summary.counts.size <= counters
  for place in Place.all {
    shortfall = places.count(seen => seen == place) - summary.estimate(place.name)
    expect 0 <= shortfall <= places.size / (counters + 1)
  }
}

test "a heavy district stands out among a thousand light ones" {
  var summary = Summary(8)
  for number in 0..1000 {
    summary.add("suburb {number}")
    summary.add("arena")
  }

  expect summary.estimate("arena") == 875
}
