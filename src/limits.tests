// Tries random workflows right at the limit on a timeline's lines, and at a time limit.
import ./engine { TooLong }
import ./samples { Sample }
import ./styles { Style }

test "a rehearsal is reported in full, or refused at its first line too many" (seed: Int) {
  sample = Sample(seed, each(Style.tangled, Style.troubled))
  printed = sample.report()
  lines = samples.timeline(printed)
  expect sample.report(max_lines: lines.size) == printed
  for max_lines, line in lines {
    expect sample.report(max_lines) fails TooLong { name: line.name }
  }
}

// Puts the whole sample in an optional group that then fails, under a workflow with these settings.
fn dropped_report(sample: Sample, settings: Str) -> Text {
  inner = sample.as_scope()
  workflow = "workflow w {settings} \{ scope o optional \{ {inner} do last undo nothing } }"
  Sample { ..sample, workflow, script: sample.script + [("last", "fail")] }.report()
}

test "a limit at a rollback's last moment changes nothing, unless an undo step starts then" {
  set_time_limit(120s)
  var in_time = 0, late = 0
  for seed in 0..1000 {
    sample = Sample(seed, :tangled)
    printed = dropped_report(sample, "")
    lines = samples.timeline(printed)
    if printed.contains("is stuck") or not lines.any(line => line.name == "last") { continue }

    end = lines[lines.size - 1].at
    limited = dropped_report(sample, "limit {end}ms")
    if lines.any(line => line.at == end and line.is_start()) {
      expect limited.contains("Result: w failed")
      late += 1
    } else {
      expect limited == printed
      in_time += 1
    }
  }

  expect in_time > 100 and late > 20
}
