// Retries and trials don't fill the memory.
import system { FakeDisk, FakeEnv }
import tasks
import ../main

// Standard output that keeps nothing but its size.
shared type Drain { size: Int = 0 }

Drain is Stdout {
  fn write(edit self, data: [u8]) { @size += data.size }
  fn flush(self) -> Stdout.flush { :done }
  fn write_unbuffered(self, _data: [u8], _more_ms: Int) -> Stdout.write_unbuffered {
    panic("a report is buffered")
  }
}

// Puts 20 KB of text wherever the workflow or the script says LONG, and expects a report of over
// 16 MB to be printed with 4 MB of memory.
fn expect_little_memory(flow: Str, answers: Str, code: u8, options: List<Text> = []) {
  long = "x".repeat(20_000)
  var disk = FakeDisk.new()
  disk.write_file("w", flow.replace("LONG", long))
  disk.write_file("s", answers.replace("LONG", long))
  with Fs, Disk, FileInfo, FileControl = edit disk,
      Env = FakeEnv { arguments: options + ["w", "s"] },
      Stdout = Drain {} {
    expect tasks.isolated(limits: tasks.Limits { memory: 4 << 20 }, () => main.main()) == code
    expect Stdout.size > 16 << 20
  }
}

test "a long reason isn't kept once for each retry" {
  expect_little_memory(`workflow w { do a retry 1000 undo ua }`, `a: fail "LONG"`, 1)
}

// Each kind of line that a retry repeats, with the long text in each place that it can come from.
test "no long text is kept once for each retry, whichever lines repeat it" {
  stopped = `do a takes 0s undo ua  scope o optional { do LONG timeout 5s undo nothing }`
  (body, answers, code) = each(
    ("do LONG retry 500 wait 1s undo ua", "LONG: fail", 1),
    ("do LONG undo nothing  do a retry 500 undo ua", "a: fail", 1),
    ("do a undo ua retry 500  do b undo ub", `b: fail  ua: fail "LONG"`, 3),
    ("do a undo LONG retry 500  do b undo ub", "b: fail  LONG: fail", 3),
    ("do LONG undo ua retry 500 wait 1s  do b undo ub", "b: fail  ua: fail", 3),
    ("scope s retry 500 wait 1s \{ scope LONG limit 0s \{ do a undo ua } }", "", 1),
    ("parallel p retry 500 \{ {stopped} }", "a: fail after 1s, fail  LONG: hang", 1),
  )

  expect_little_memory("workflow w \{ {body} }", answers, u8(code))
}

test "a sweep keeps neither a long name nor a rehearsal for each trial" {
  actions = List.filled_by(450, at => "do a{at} undo nothing").join("\n")
  flow = "workflow w \{ do LONG undo manually  {actions} }"
  expect_little_memory(flow, "", 3, options: ["--sweep", "both"])
}
