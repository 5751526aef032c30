// Tries random workflows at the clock's end.
import ./samples { Line, Sample }
import ./styles { Style }

// Returns the timeline and the result of a sample that only begins after this long. Its times are
// counted from then.
fn begun_after(sample: Sample, delay: Int) -> (List<Line>, Text) {
  inner = sample.as_scope()
  workflow = "workflow w \{ do first takes {delay}ms undo nothing  {inner} }"
  printed = Sample { ..sample, workflow }.report()
  lines = samples.timeline(printed)[1..].map(line => Line { ..line, at: line.at - delay })
  (lines, printed.cut_text("Left behind").1 else panic("a report says what's left behind"))
}

// Every wait, answer, timeout, limit and grace that's still pending then falls due after the end.
test "a rehearsal may end at the clock's last moment, and is refused if it ends any later" {
  set_time_limit(120s)
  for seed in 0..2000 {
    sample = Sample(seed, Style.all[seed % Style.all.size])
    (lines, ending) = begun_after(sample, 0)
    length = lines[lines.size - 1].at
    expect begun_after(sample, Int.max_value() - length) == (lines, ending)
    if length > 0 {
      expect begun_after(sample, Int.max_value() - length + 1) fails Overflow {}
    }
  }
}

fn report_with_backoff(sample: Sample, backoff: Int) -> Text {
  Sample { ..sample, workflow: sample.workflow.replace("backoff 2", "backoff {backoff}") }.report()
}

// A sample's first waits are a minute or two, and it takes far less than a million minutes.
test "a wait that doesn't fit on the clock is like any long one, unless it runs out" {
  set_time_limit(120s)
  long = 1_000_000 * 60_000
  var cut_short = 0, refused = 0
  for seed in 0..2000 {
    sample = Sample(seed, :troubled)
    printed = report_with_backoff(sample, 1_000_000)
    if samples.timeline(printed).any(line => line.at >= long) {
      expect report_with_backoff(sample, Int.max_value()) fails Overflow {}
      refused += 1
    } else {
      expected = printed
        .replace(spans.text(long), "over 292 million years")
        .replace(spans.text(2 * long), "over 292 million years")
      expect report_with_backoff(sample, Int.max_value()) == expected
      if expected != printed { cut_short += 1 }
    }
  }

  expect cut_short > 20 and refused > 20
}
