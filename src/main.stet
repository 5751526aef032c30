// rehearse WORKFLOW [SCRIPT]
import cli
import io
import scan
import system
import ./agenda
import ./engine
import ./findings { Verdict }
import ./parser
import ./report
import ./script

// Runs a workflow on a pretend clock against a script of successes and failures, and shows what
// gets undone and what is left behind. Exits with 0 if the workflow completed, 1 if it was cleanly
// rolled back, 2 if it couldn't be rehearsed, and 3 if it needs a person's attention.
data Options {
  workflow: cli.File,  // the workflow to run
  // how its steps answer, or - for standard input. Without it, all succeed
  script: cli.FileOrDash?,
}

Options is cli.Cli { workflow as "WORKFLOW", script as "SCRIPT" }

// The rehearsal couldn't be run or shown.
data Trouble { message: Text }

table exit_code(verdict: Verdict) -> u8 {
  :completed                       => 0
  :completed_with_undo_trouble     => 3
  :rolled_back_cleanly             => 1
  :rolled_back_after_undo_failures => 3
  :not_fully_rolled_back           => 3
  :stuck                           => 3
}

// Reads a file, or standard input if there's no path, and parses it.
fn load<T: Owned>(name: Str, path: Path?, parse: fn(Str) -> T fails scan.ParseError) -> T {
  bytes = io.reader_or_stdin(path).read_all() catch e { fail Trouble { message: e.unquoted() } }
  text = bytes.utf8() else fail Trouble { message: "{name}: isn't UTF-8" }
  parse(text) catch e {
    fail Trouble { message: "{name}:{e.line}:{e.column}: {e.message}" }
  }
}

fn run(options: Options) -> Verdict {
  flow = load(options.workflow.text(), options.workflow.path(), parser.parse)
  answers = match options.script {
    some(file) => load(file.text(), file.path(), text => script.parse(text, flow))
    none => script.Script.new()
  }

  rehearsal = engine.rehearse(flow, answers) catch agenda.ClockOverflow {} {
    fail Trouble { message: "the rehearsal would outlast the clock's 292 million years" }
  }

  io.with_stdout(add => add(report.text(flow, rehearsal))) catch e {
    fail Trouble { message: "the report is incomplete: {e.unquoted()}" }
  }

  findings.verdict(rehearsal)
}

fn main() -> u8 {
  options = cli.read<Options>("rehearse") catch e { return cli.report(e) }
  verdict = run(options) catch trouble {
    return io.report(2, "rehearse: {system.unquoted_line(trouble.message)}")
  }

  exit_code(verdict)
}
