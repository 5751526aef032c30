// rehearse [--sweep KIND [--undos]] WORKFLOW [SCRIPT]
import cli
import io
import scan
import system
import ./clock
import ./engine
import ./findings { Outcome, Verdict }
import ./ledger { Ledger }
import ./parser
import ./rehearsal { Rehearsal }
import ./report
import ./script { Script }
import ./sweep
import ./workflow { Workflow }

// Runs a workflow on a pretend clock against a script of successes and failures, and shows what
// gets undone and what is left behind. Exits with 0 if the workflow completed, 1 if it was cleanly
// rolled back, 2 if it couldn't be rehearsed, and 3 if it needs a person's attention.
data Options {
  workflow: cli.File,  // the workflow to run
  // how its steps answer, or - for standard input. Without it, all answer ok
  script: cli.FileOrDash?,
  // try each action's step with this kind of fault, and list the worst first
  sweep: sweep.Choice?,
  undos: Bool,  // have the sweep try each undo step too
} where sweep is not none or not undos, "--undos needs --sweep"

Options is cli.Cli {
  workflow as "WORKFLOW", script as "SCRIPT", sweep as "--sweep KIND"
}

// `reject_repeats` only covers options that take a value, so this counts the flag itself.
fn read_options() -> Options {
  options = cli.read<Options>("rehearse", reject_repeats: true)
  words = Env.args()
  operands_start = words.find_where(word => word == "--") else words.size
  if words[..operands_start].count(word => word == "--undos") > 1 {
    fail cli.invalid("rehearse", "--undos was given twice")
  }

  options
}

// The rehearsal couldn't be run or shown.
data Trouble { message: Text }

// Reads a file, or standard input if there's no path, and parses it.
fn load<T: Owned>(name: Str, path: Path?, parse: fn(Str) -> T fails scan.ParseError) -> T {
  bytes = io.reader_or_stdin(path).read_all() catch e { fail Trouble { message: e.unquoted() } }
  text = bytes.utf8() else fail Trouble { message: "{name}: isn't UTF-8" }
  parse(text) catch e {
    fail Trouble { message: "{name}:{e.line}:{e.column}: {e.message}" }
  }
}

fn load_inputs(options: Options) -> (Workflow, Script) {
  flow = load(options.workflow.text(), options.workflow.path(), parser.parse)
  answers = match options.script {
    some(file) => load(file.text(), file.path(), text => script.parse(text, flow))
    none => Script.new()
  }

  (flow, answers)
}

fn rehearse_or_refuse(flow: Workflow, take answers: Script) -> Rehearsal {
  engine.rehearse(flow, answers) catch e {
    message: Text = match e {
      clock.Overflow(_) => "the rehearsal would outlast the clock's {clock.lifetime}"
      engine.TooLong(line) => "the rehearsal is too long: `{line.name}` would take its timeline "
        + "past {engine.max_timeline_lines.with_commas()} lines"
    }

    fail Trouble { message }
  }
}

spec fn wording(pieces: [report.Piece], flow: Workflow, record: Ledger) -> [u8] {
  pieces.flat_map(piece => piece.text(flow, record).bytes)
}

spec fn sweep_wording(pieces: [report.SweepPiece], flow: Workflow) -> [u8] {
  pieces.flat_map(piece => piece.text(flow).bytes)
}

fn print(pieces: [report.Piece], flow: Workflow, record: Ledger) {
  claim if succeeds { io.printed() == wording(pieces, flow, record) }

  io.with_stdout(add => for piece in pieces { add(piece.text(flow, record)) }) catch e {
    fail incomplete_report(e)
  }
}

fn print_sweep(pieces: [report.SweepPiece], flow: Workflow) {
  claim if succeeds { io.printed() == sweep_wording(pieces, flow) }

  io.with_stdout(add => for piece in pieces { add(piece.text(flow)) }) catch e {
    fail incomplete_report(e)
  }
}

fn incomplete_report(cause: io.Error) -> Trouble {
  Trouble { message: "the report is incomplete: {cause.unquoted()}" }
}

fn run(options: Options) -> Verdict {
  // What's printed is the whole report on the rehearsal that's judged, and nothing else.
  claim if succeeds {
    any engine.rehearse(flow, _, _) returned rehearsal {
      io.printed() == wording(report.pieces(flow, rehearsal), flow, rehearsal.ledger)
        and result == findings.verdict(rehearsal)
    }
  }

  // Its timeline, which has a line for each entry, is never longer than README.md says.
  claim every engine.rehearse returned rehearsal { rehearsal.ledger.entries.size <= 1_000_000 }

  (flow, answers) = load_inputs(options)
  rehearsal = rehearse_or_refuse(flow, answers)
  print(report.pieces(flow, rehearsal), flow, rehearsal.ledger)
  findings.verdict(rehearsal)
}

fn run_sweep(options: Options, choice: sweep.Choice) -> Outcome {
  // What's printed is the whole report on the sweep that's judged, and nothing else.
  claim if succeeds {
    any sweep.run(flow, _, first, _) returned swept {
      io.printed() == sweep_wording(report.sweep_pieces(flow, first, swept), flow)
        and result == swept.outcome
    }
  }

  (flow, answers) = load_inputs(options)
  first = rehearse_or_refuse(flow, answers)
  swept = sweep.run(flow, answers, first, sweep.Plan { choice, tries_undos: options.undos })
  print_sweep(report.sweep_pieces(flow, first, swept), flow)
  swept.outcome
}

// What an exit code tells a calling script about the rehearsal.
spec fn is_told_by(rehearsal: Rehearsal, code: u8) -> Bool {
  is_tidy = findings.is_tidy(rehearsal)
  match code {
    0 => rehearsal.ending == :completed and is_tidy
    1 => rehearsal.ending == :rolled_back and is_tidy
    3 => rehearsal.ending == :stuck or not is_tidy
    else => false
  }
}

fn main() -> u8 {
  // There's only a sweep if the command line asks for one.
  claim before run_sweep(_, choice) {
    any cli.read<Options> returned options { options.sweep == choice }
  }

  // Otherwise, unless the command line or the run fails, the exit code tells the truth about the
  // rehearsal.
  claim run_sweep called or engine.rehearse.calls.size <= 1
  claim read_options failed _
    or run_sweep called
    or run failed _
    or any engine.rehearse returned rehearsal { is_told_by(rehearsal, result) }

  // A sweep exits with 0 or 1 only if every rehearsal in it was clean, and with 0 only if they all
  // completed.
  claim if run_sweep returned _ and result != 3 {
    not engine.rehearse failed _ and every engine.rehearse returned rehearsal {
      is_told_by(rehearsal, 0) or is_told_by(rehearsal, result)
    }
  }

  // Nor does it raise a false alarm.
  claim not run_sweep returned _
    or (engine.rehearse failed _ and result == 3)
    or any engine.rehearse returned rehearsal { is_told_by(rehearsal, result) }

  claim if run failed _ or run_sweep failed _ { result == 2 }

  options = read_options() catch e { return cli.report(e) }
  outcome = match options.sweep {
    some(choice) => run_sweep(options, choice)
    none => findings.outcome(run(options))
  } catch trouble {
    return io.report(2, "rehearse: {system.unquoted_line(trouble.message)}")
  }

  outcome.exit_code
}
