import ./parser

fn script_of(text: Str) -> Script {
  parse(text, parser.parse(`workflow w { do a undo un-a scope s { do b undo nothing } }`))
}

fn problem(text: Str) -> Text {
  _ = script_of(text) catch e { return "{e.line}:{e.column} {e.message}" }
  "no problem"
}

test "answers come in order, and the last one repeats" {
  var script = script_of(`a: fail "busy # now" after 2s times 2, hang, ok after 1m  # a comment`)
  for _ in 0..2 {
    expect script.answer("a") == Answer { reply: :fail("busy # now"), after: 2000 }
  }

  expect script.answer("a") == Answer { reply: :hang }
  for _ in 0..3 {
    expect script.answer("a") == Answer { reply: :ok, after: 60_000 }
  }
}

test "a step that isn't mentioned succeeds, and one that isn't reached is remembered" {
  var script = script_of("a: fail\nun-a: fail\n")
  expect script.answer("b") == Answer { reply: :ok }
  expect script.answer("a") == Answer { reply: :fail("") }
  expect script.unreached() == ["un-a"]
}

expect problem("") == "no problem"
expect problem("a: ok\nc: ok") == "2:1 the workflow has no step named `c`"
expect problem("s: fail") == "1:1 the workflow has no step named `s`"
expect problem("a: ok\na: fail") == "2:1 `a` already has its answers"
expect problem("a fail") == "1:3 expected `:`, but found `fail`"
expect problem("a: ok,") == "1:7 expected `ok`, `fail` or `hang`, but found the end of the file"
expect problem("a: hang after 1s") == "1:9 `hang` never answers"
expect problem("a: ok times 0") == "1:13 expected a whole number, 1 or more, but found `0`"
expect problem("a: fail \"oops\nb: fail \"x\"") == "1:14 expected a closing quote"
expect problem("a: fail \"\u{1b}[2J\"") == "1:10 expected a closing quote"

test "a comment doesn't swallow a script whose lines end in a bare CR" {
  var script = script_of("# The card is declined.\ra: fail\r")
  expect script.answer("a") == Answer { reply: :fail("") }
}
