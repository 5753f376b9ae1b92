type Rider = ann | bo | cy

fn book_of(steps: [(Rider, Kind)]) -> Book {
  var book = Book()
  for (rider, kind) in steps { book.record(rider.name, kind) }
  book
}

fn still_waiting(steps: [(Rider, Kind)]) -> Int {
  Rider.all.count(rider => {
    steps.has((rider, :request))
      and not steps.has((rider, :cancel))
      and not steps.has((rider, :pickup))
  })
}

test "a cancellation that arrives first still cancels its request" {
  expect book_of([(:ann, :cancel), (:ann, :request), (:bo, :request)]).waiting == 1
}

test "a book counts the requests that nothing closed" (steps: List<(Rider, Kind)>) {
  expect book_of(steps).waiting == still_waiting(steps)
}

test "merging, even twice, is like recording it all in one book" (
  ours: List<(Rider, Kind)>,
  theirs: List<(Rider, Kind)>,
) {
  var book = book_of(ours)
  for _ in 0..2 {
    book.merge(book_of(theirs))
    expect book == book_of(theirs + ours)
  }
}
