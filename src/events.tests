test "a line has a time, a kind, a district and an id" {
  expect parse_line(" 12.5\tcancel  Södermalm r#7 ")
    == Event { at: 12_500, kind: :cancel, district: "Södermalm", id: "r#7" }
}

test "blank lines and comments hold no event" {
  expect parse_line(each("", " \t", "# 1 request a b", "  #")) is none
}

test "each kind of mistake is refused" {
  expect parse_line([0xff]) fails Problem.not_utf8
  expect parse_line(each("1 request a", "1 request a b c")) fails Problem.wrong_shape
  expect parse_line("1 dropoff a b") fails Problem.bad_kind
  expect parse_line(
    "{each("soon", "-1", "0.0001", "1000000000000.001")} request a b"
  ) fails Problem.bad_time
}

test "an event reads back from its line" (at: u32, kind: Kind) {
  event = Event { at, kind, district: "docks", id: "r1" }
  expect parse_line(event.line()) == event
}
