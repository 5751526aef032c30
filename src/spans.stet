// Lengths of time, as they're written in workflows, scripts and reports, such as 1h30m.
import scan

// This isn't a Duration, whose arithmetic would silently clamp a long run of growing waits.
pub type Millis = Int where it >= 0

table Unit | millis: Int {
  d        | 86_400_000
  h        | 3_600_000
  m        | 60_000
  s        | 1_000
  ms       | 1
}

const digits = ascii_set_where(c => c is '0'..='9')
const letters = ascii_set_where(c => c is 'a'..='z')

// Returns none if the text isn't a length of time, or is too long for the clock.
pub fn parse(text: Str) -> Millis? {
  var input = scan.new(text), total: Millis = 0
  loop {
    count = try input.eat_while(digits).to_int()
    unit = try Unit.from_name(input.eat_while(letters))
    total = try Millis.of(try total.checked_add(try count.checked_mul(unit.millis)))
    if input.is_at_end() { return total }
  }
}

pub fn text(span: Int) -> Text {
  require span >= 0

  if span == 0 { return "0s" }
  var written = "", rest = span
  for unit in Unit.all {
    if rest >= unit.millis { written.add("{rest / unit.millis}{unit.name}") }
    rest %= unit.millis
  }

  written
}

expect parse("1d2h3m4s5ms") == 93_784_005
expect text(90_000) == "1m30s"

test "a span reads back as it was written" (span: Millis) { expect parse(text(span)) == span }

test "a span needs whole numbers and units, and has to fit on the clock" {
  expect parse(each("", "5", "s", "1.5s", "-1s", "5x", "1m30", "999999999999999d")) is none
}
