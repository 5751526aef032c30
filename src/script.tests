import scan
import ./parser

fn script_of(text: Str) -> Script {
  parse(text, parser.parse(`workflow w { do a undo un-a scope s { do b undo nothing } }`))
}

fn problem(text: Str) -> Text {
  _ = script_of(text) catch e { return "{e.line}:{e.column} {e.message}" }
  "no problem"
}

test "answers come in order, and the last one repeats" {
  var script = script_of(`a: fail "busy # now" after 2s times 2, hang, ok after 1m  # a comment`)
  for _ in 0..2 {
    expect script.answer("a") == Answer { reply: :fail("busy # now"), after: 2000 }
  }

  expect script.answer("a") == Answer { reply: :hang }
  for _ in 0..3 {
    expect script.answer("a") == Answer { reply: :ok, after: 60_000 }
  }
}

test "a step that isn't mentioned succeeds, and one that isn't reached is remembered" {
  var script = script_of("a: fail\nun-a: fail\n")
  expect script.answer("b") == Answer { reply: :ok }
  expect script.answer("a") == Answer { reply: :fail("") }
  expect script.unreached() == ["un-a"]
}

test "a line that's added is read as it would be in the script, or refused" {
  answers = each("fail", "hang", "fail, ok", "fail times 3, ok")
  var script = script_of("b: fail")
  expect script.add("a", "{answers}  un-a: ok") fails scan.ParseError { .. }
  script.add("a", answers)
  expect script == script_of("b: fail  a: {answers}")
}

expect problem("") == "no problem"
expect problem("a: ok\nc: ok") == "2:1 the workflow has no step named `c`"
expect problem("s: fail") == "1:1 the workflow has no step named `s`"
expect problem("a: ok\na: fail") == "2:1 `a` already has its answers"
expect problem("a fail") == "1:3 expected `:`, but found `fail`"
expect problem("a: ok,") == "1:7 expected `ok`, `fail` or `hang`, but found the end of the file"
expect problem("a: hang after 1s") == "1:9 `hang` never answers"
expect problem("a: ok times 0") == "1:13 expected a whole number, 1 or more, but found `0`"
expect problem("a: fail \"oops\nb: fail \"x\"") == "1:14 expected a closing quote"
expect problem("a: fail \"\u{1b}[2J\"") == "1:10 expected a closing quote"

test "a comment doesn't swallow a script whose lines end in a bare CR" {
  var script = script_of("# The card is declined.\ra: fail\r")
  expect script.answer("a") == Answer { reply: :fail("") }
}

type Times = Int where 1 <= it <= 4
data Written { is_ok: Bool, times: Times?, is_times_first: Bool }

// Each answer takes its own time, which tells it from the others. The line ends either at the next
// name or at the end of the file.
test "an answer comes just as many times as it says, or else the script is refused" (
  earlier: List<Written>,
  last: Written,
) {
  answers = earlier + [last]
  var parts = List<Text>()
  for at, answer in answers {
    times: Text = if answer.times is some(count) { " times {count}" } else { "" }
    settings = if answer.is_times_first { "{times} after {at}ms" } else { " after {at}ms{times}" }
    parts.push("{if answer.is_ok { "ok" } else { "fail" }}{settings}")
  }

  line = "a: {parts.join(", ")}"
  text = each(line, "{line}\nb: ok")
  var script = script_of(text) catch e {
    expect last.times is not none and e.line == 1
    expect line[e.column - 1..].starts_with("times") and not line[e.column..].contains(",")
    return
  }

  given = List.filled_by(5 * answers.size, _ => script.answer("a").after)
  for at, answer in answers {
    if at < earlier.size or answer.times is not none {
      expect given.count(after => after == at) == (answer.times else 1)
    }
  }
}
