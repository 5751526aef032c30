// Returns what's wrong with a workflow, as "LINE:COLUMN message".
fn problem(text: Str) -> Text {
  _ = parse(text) catch e { return "{e.line}:{e.column} {e.message}" }
  "no problem"
}

test "actions and scopes make a tree, in the order that they were written" {
  flow = parse("""
    workflow w \{  # a comment
      do a takes 2s
        undo un-a takes 1m
      scope s \{ do b undo nothing }
      do c undo manually
    }
    """)

  expect flow.nodes.map(node => node.parent) == [none, 0, 0, 2, 0]
  expect flow.group(0).children == [1, 2, 4] and flow.group(2).children == [3]
  expect flow.step(1, :forward) == Step { name: "a", takes: 2000 }
  expect flow.step(1, :undo) == Step { name: "un-a", takes: 60_000 }
  expect flow.action(3).undo == :nothing and flow.action(4).undo == :manually
}

expect problem("\u{feff}workflow w \{\r\n do a undo b\r\n}\r\n") == "no problem"
expect problem("") == "1:1 expected `workflow`, but found the end of the file"
expect problem(`workflow w { }`) == "1:10 `w` has nothing in it"
expect problem(`workflow w { do a undo b } x`) == "1:28 expected the end of the file, but found `x`"
expect problem(`workflow w { do a undo a }`) == "1:24 the name `a` is already used"
expect problem(`workflow w { do undo b }`) == "1:17 expected a name, but `undo` is a keyword"
expect problem(`workflow w { do 9 undo b }`) == "1:17 expected a name, but found `9`"
expect problem(`workflow w { do a takes 1s takes 2s undo b }`) == "1:28 `takes` is given twice"
expect problem(`workflow w { do a takes 5 undo b }`).starts_with("1:25 expected a length of time")

expect problem(`workflow w { do a }`)
  == "1:19 expected `undo NAME`, `undo nothing` or `undo manually` for `a`, but found `}`"

test "nesting that would overflow the stack is refused" {
  var text = `workflow w {`
  for level in 0..5000 { text.add(" scope s{level} \{") }
  expect problem(text).ends_with("groups are nested more than 1000 deep")
}

expect problem(`workflow w { do a retry -1 undo b }`)
  == "1:25 expected a whole number, 0 or more, but found `-1`"

expect problem(`workflow w { do a retry 1 wait 1s backoff 0 undo b }`)
  == "1:43 expected a whole number, 1 or more, but found `0`"

expect problem(`workflow w optional { do a undo b }`)
  == "1:10 the workflow itself can't be optional"

test "`tolerate` goes anywhere among a step's settings" {
  var settings: List<Text> = ["takes 2s", "retry 1 wait 5s", "timeout 3s"]
  settings.insert(each(0..4), `tolerate "a, b" , " #é ", "a, b",  # a comment` + "\n\" \"")
  flow = parse("workflow w \{ do a {settings.join(" ")} undo b }")
  expect flow.step(1, :undo) == Step { name: "b" }
  expect flow.step(1, :forward) == Step {
    name: "a",
    takes: 2000,
    timeout: 3000,
    retry: Retry { count: 1, wait: 5000 },
    tolerated: Set.of(["a, b", " #é ", " "]),
  }
}

test "`tolerate` needs reasons that are quoted and aren't empty, and is given once" {
  (setting, message) = each(
    (`tolerate`, "1:28 expected a reason in quotes, but found `undo`"),
    (`tolerate x`, "1:28 expected a reason in quotes, but found `x`"),
    (`tolerate "x",`, "1:33 expected a reason in quotes, but found `undo`"),
    (`tolerate ""`, "1:28 a reason can't be empty"),
    (`tolerate "x", ""`, "1:33 a reason can't be empty"),
    ("tolerate \"x\n\"", "1:30 expected a closing quote"),
    (`tolerate "x" tolerate "y"`, "1:32 `tolerate` is given twice"),
  )

  expect problem("workflow w \{ do a {setting} undo b }") == message
}

test "`tolerate` is only for an action's step, and isn't a name" {
  (body, message) = each(
    (`do a undo b tolerate "x"`, "1:26 an undo step can't tolerate a failure"),
    (`do a undo nothing tolerate "x"`, "1:32 expected `do`, `scope`, `parallel` or"),
    (`do a undo manually tolerate "x"`, "1:33 expected `do`, `scope`, `parallel` or"),
    (`scope s tolerate "x" { do a undo b }`, "1:22 expected `optional`, `retry`, `limit` or"),
    (`do tolerate undo b`, "1:17 expected a name, but `tolerate` is a keyword"),
  )

  expect problem("workflow w \{ {body} }").starts_with(message)
}

expect problem(`workflow w tolerate "x" { do a undo b }`)
  == "1:12 expected `optional`, `retry`, `limit` or `\{`, but found `tolerate`"

// Each bit of `capitals` says whether that letter is one.
fn with_capitals(word: Str, capitals: u8) -> Text {
  List
    .filled_by(word.size, at => {
      letter = word[at..at + 1]
      if (capitals >> at) & 1 == 1 { letter.upper_ascii() } else { letter.lower_ascii() }
    })
    .join("")
}

test "no undo step's name says that there's no undo step, whatever its capitals" {
  for capitals in 0..256 {
    for word in ["manual", "manually", "none", "nothing"] {
      name = with_capitals(word, u8(capitals))
      if name == "manually" or name == "nothing" { continue }

      message = problem("workflow w \{ do a undo # why\n  {name} takes 2s }")
      expect message.starts_with("2:3 ") and message.contains("`{name}`")
      expect message.contains("`undo manually`") and message.contains("`undo nothing`")
    }
  }
}

test "a word like `manual` may be part of an undo step's name, or name an action or a group" {
  word = each("manual", "Manually", "none", "NOTHING")
  name = each("{word}_undo", "{word}-1", "{word}.", "{word}s", "un{word}")
  expect parse("workflow w \{ do {word} undo {name} }").step(1, :undo) == Step { name }
  expect problem("workflow {word} \{ do a undo b }") == "no problem"
}

expect problem(`workflow w { do none undo none }`).starts_with("1:27 an undo step can't be named")
