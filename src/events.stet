// The dispatch team's events, and the lines of text that they come as.

pub type District = Text
pub type RequestId = Text
pub type Kind = request | cancel | pickup

// A time or a length of time on the simulated clock, in milliseconds.
pub type Millis = Int

pub data Event { at: Millis, kind: Kind, district: District, id: RequestId }

pub table Problem | message: LogLine {
  not_utf8        | "the line isn't UTF-8"
  wrong_shape     | "expected SECONDS KIND DISTRICT ID"
  bad_time        | "the time must be from 0 to 10^12 seconds, with at most three decimals"
  bad_kind        | "the kind must be request, cancel or pickup"
}

type Seconds = Decimal(3)

// This is 30,000 years, and leaves the clock room to run on after the last event.
const latest_time = 1_000_000_000_000_000

// Reads seconds, such as "12.5".
pub fn parse_time(text: Str) -> Millis? {
  seconds = try Seconds.read(text)
  if 0 <= seconds.units <= latest_time { seconds.units } else { none }
}

// Writes seconds, such as "12.500".
pub fn format_time(time: Millis) -> Text { Seconds.units(time).text() }

// Reads a line such as "12.5 request stadium r7". Returns none for a blank line or a comment.
pub fn parse_line(line: [u8]) -> Event? {
  text = line.utf8() else fail Problem.not_utf8
  if text.is_blank() or text.trim_start().starts_with("#") { return none }
  [time, kind_name, district, id] = text.words().list() else fail Problem.wrong_shape
  at = parse_time(time) else fail Problem.bad_time
  kind = Kind.from_name(kind_name) else fail Problem.bad_kind
  Event { at, kind, district, id }
}

pub fn Event.line(self) -> Text { "{format_time(@at)} {@kind.name} {@district} {@id}" }
