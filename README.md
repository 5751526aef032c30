# rehearse

Runs a workflow on a pretend clock against a script of successes and failures. It prints a timeline,
the undo steps taken, what's left behind and what needs a person's attention. Nothing is really run.

    stet build
    tmp/main examples/order.flow examples/order.script
    echo 'deploy_site: fail' | tmp/main examples/onboarding.flow -
    tmp/main --sweep both examples/onboarding.flow

With no script, every step answers `ok`, which may still come too late for a timeout or a limit.
The exit code is 0 if the workflow completed, 1 if it was cleanly rolled back, 2 if it couldn't be
rehearsed, and 3 if it needs a person's attention. To try every step's failure in one run, see
[Sweeps](#sweeps).

A timeline may have at most 1,000,000 lines, not counting its heading. A rehearsal that would have
more is refused as too long, with no report. A large `retry` isn't an error in itself. A rehearsal is also
refused if it really gets past the clock's end, after about 292 million years, but not for a wait, an
answer, a timeout, a limit or a grace that's cut short or never reached.

The first of those rehearsals runs this workflow:

    workflow order {
      do reserve_stock undo release_stock
      parallel prepare {
        do charge_card takes 3s retry 2 wait 5s
          undo refund_card
        do print_label undo void_label
      }
      do book_courier timeout 30s undo cancel_courier
    }

against this script:

    charge_card: fail "gateway busy", ok
    book_courier: fail "no van"
    refund_card: fail "card expired"

and prints:

    Timeline
       0s  reserve_stock  started
       1s  reserve_stock  succeeded
       1s  charge_card    started
       1s  print_label    started
       2s  print_label    succeeded
       4s  charge_card    FAILED (gateway busy)
       4s  charge_card    waiting 5s to retry
       9s  charge_card    started (attempt 2)
      12s  charge_card    succeeded
      12s  book_courier   started
      13s  book_courier   FAILED (no van)
      13s  order          failed, so it's rolled back
      13s  refund_card    started to undo charge_card
      13s  void_label     started to undo print_label
      14s  refund_card    FAILED to undo charge_card (card expired)
      14s  void_label     undid print_label
      14s  reserve_stock  not undone: charge_card has to be dealt with first

    Undo steps taken
      14s  refund_card  FAILED to undo charge_card (card expired)
      14s  void_label   undid print_label

    Left behind
      charge_card    still in effect, since its undo failed
      reserve_stock  still in effect, held back by charge_card

    Needs attention
      refund_card failed. Undo charge_card by hand.
      Work through what's left behind in the order listed.

    Result: order failed, and was NOT fully rolled back.

## Workflows
A file holds one `workflow NAME { … }`. Inside it, and nested as you like, go:

| Write | For |
|-|-|
| `do NAME undo NAME` | an action: a step, and the step that undoes it |
| `do NAME undo nothing` | an action with no effect to undo, such as a check |
| `do NAME undo manually` | an action that only a person can undo |
| `scope NAME { … }` | a group whose parts run one after another |
| `parallel NAME { … }` | a group whose parts run side by side, as branches |

An undo step can't be named `manual`, `manually`, `none` or `nothing`, whatever its capitals. Other
slips, such as `undo manualy`, are taken as names, and such a step answers `ok` like any other.

Settings go after the name of a step, an undo step, a group or the workflow:

| Setting | On | Means |
|-|-|-|
| `takes 3s` | a step | How long it takes, unless the script says. The default is 1s. |
| `timeout 20s` | a step | How long each attempt is waited for. |
| `retry 2 wait 5s backoff 3` | a step or a group | Up to 2 more attempts after a failure, the first after 5s and the next after 15s. `backoff` can be left out, or both it and `wait`. A group resumes: what has succeeded stays, and the rest gets its retries and limits afresh. |
| `tolerate "already exists", "duplicate"` | an action's step, but not an undo step | If an attempt fails with one of these reasons, the workflow goes on as if it had succeeded. |
| `limit 5m grace 30s` | a group | It fails unless it's done in 5m, counting all its attempts. Steps that are running then get 30s more to answer, or with no `grace`, none. |
| `optional` | a group inside the workflow | If it fails, it alone is rolled back, and the workflow carries on. |

Times are whole numbers of `ms`, `s`, `m`, `h` and `d`, as in `1h30m`. `#` starts a comment.

**When something fails** for good, nothing new starts in the workflow, or in the nearest optional
group. Steps that are running are waited for. Then the completed actions are undone, latest first,
and branches side by side. An action that can't be undone holds back the actions that it followed
from, but not the branches beside it.

**An optional group has failed for good** once a failure or a limit, its own or inside it, leaves no
retry to take from there up to and including that group. That holds whether a failure outside stops it
earlier or later, and being stopped uses up no retry. No outer retry runs it again. When it would have
been resumed, it's rolled back. The timeline says `not resumed: it has failed for good`, or if a step
of its own timed out, that the step may have succeeded.

An optional group's rollback counts against the limits around it. It's in time if it has no undo step
left to start or to wait for at the very moment of such a limit.

**A failure that's tolerated** isn't retried, fails no group, and isn't run again when a group resumes.
The timeline says `FAILED, but tolerated (already exists)`. The step had no effect, so a rollback
doesn't undo it, and it's never left behind. Reasons are quoted as in a script, and can't be empty.
The whole reason has to match, capitals included. A timeout is never tolerated, and nor is a `fail`
with no reason, such as a sweep's fault.

**A step that runs out of time** may or may not have happened. So it's never retried or undone, and
is left for a person, along with what it holds back. A `grace` gives a slow step the chance to
finish and be undone cleanly. If a step never answers and nothing times it out, the workflow is stuck.

## Scripts
Each line names a step or an undo step, and gives the answers to its attempts in order. The last
answer repeats for ever, so `times` on it is refused. A step that isn't named answers `ok`.

    charge_card: fail "gateway busy" after 2s times 2, ok
    deploy_site: ok after 3m
    refund_card: hang

An answer is `ok`, `fail` with an optional reason, or `hang`, which never comes. A step that fails
is taken to have had no effect. examples/ has four scripts for onboarding.flow.

## Sweeps
`--sweep KIND` tries a fault in every action's step, and shows the worst first. KIND is `fail`, `hang`
or `both`. Add `--undos` to try the undo steps too. An option that's given twice is refused. For the
workflow above,

    tmp/main --sweep fail --undos examples/order.flow

prints this in place of the usual report:

    Without faults: order completed.

    Needs a person
      charge_card: fail  void_label: fail  # leaves 2, first print_label
      print_label: fail  refund_card: fail  # leaves 2, first charge_card
      charge_card: fail  release_stock: fail  # leaves 1, first reserve_stock

    Cleanly rolled back
      reserve_stock: fail
      charge_card: fail
      print_label: fail
      book_courier: fail

    Completed
      charge_card: fail times 2, ok

    Not tried
      cancel_courier

    Result: 5 clean, 3 NOT clean.

A fault is a script line, so `fail` or `hang` holds for every attempt. A trial is a fresh rehearsal of
the script, if there is one, with faults added. A step that the script names never gets a fault.

1. The script is first rehearsed as it is. If that's refused, so is the sweep.
2. Each action whose step started in it gets a trial for each kind of fault. These are all listed.
3. A step that was attempted more than once in its `fail` trial gets one more, in which the last of
   those attempts answers `ok`. Attempts after a group resumes count too. These are all listed as well.
   Earlier recoveries aren't tried, though one could end worse. Nor is an undo step's recovery, or that
   of a step whose `fail` trial can't be rehearsed.
4. With `--undos`, each undo step that started in the first rehearsal or in one of those trials gets
   one more for each kind, which keeps the fault that it already had. For each undo step and kind of
   fault, only the worst trial is listed.

The headings, worst first, are "Can't be rehearsed" (it's too long, or would outlast the clock),
"Stuck", "Needs a person", "Cleanly rolled back" and "Completed". Only the last two are clean. Under
each, trials that leave more behind come first. A comment says how many actions that is, and which to
deal with first. To see a trial's whole report, paste its line into the script. "Not tried" names the
actions' steps, and with `--undos` the undo steps, that never got a fault.

The exit code is the highest among the first rehearsal and the trials, and a trial that can't be
rehearsed counts as 3.

A sweep of 200 actions in a row takes about 2s with `--sweep both --undos`, and one of 500 about 40s.
As parallel branches, 200 take over 20s.

## What's proved
Each attempt, and how it ended, is recorded in a ledger (src/ledger.stet), from which the report is
made. The ledger checks the rules on when a step may start at each start, and the program panics
rather than break one.

The proofs take the workflow as it was read, and each attempt's outcome as it was recorded. That those
match your files is only tested, and so is the wording of what's printed. For every workflow and script:

- Only an action that completed is undone.
- A step or an undo step that succeeded or timed out is never attempted again, and a retry only
  follows a failure. So no action is undone twice.
- A step whose failure was tolerated is never attempted again, and its action is never undone.
- An attempt is only recorded as tolerated if its reason is one of that step's own. An undo step's
  attempt never is.
- The rule for tolerating accepts every failure with such a reason, and nothing else, so never a
  timeout. That each answer in the script is put to this rule, and recorded as it says, is only tested.
- When an action's undo starts, each action that follows it has failed (tolerated or not), been
  undone, not started or says `undo nothing`. One action follows another if it's in a later part of a
  scope, or of the workflow, that holds both.
- "Left behind" lists exactly the actions that are, or may be, still in effect. If the workflow
  completed, it lists only those in optional groups that were rolled back. Each is there once, and
  before any that it follows.
- The result is "completed" or "stuck" exactly when the workflow ended that way. It's "NOT fully
  rolled back" exactly when the workflow was rolled back and something may still be in effect.
- The result is clean, meaning a plain "completed" or "cleanly rolled back", only if no attempt at an
  undo step failed or timed out, and nothing is left behind.
- Once the usual report has been printed, the exit code is 0 or 1 for those two clean results, and
  otherwise 3. The report is of the same rehearsal as the exit code. A run that stops with an error
  message exits with 2. The proof leaves out `--help` and a mistaken command line.
- A rehearsal that's reported has at most 1,000,000 entries in its ledger. That the timeline has one
  line for each is only tested.
- Once a sweep's report has been printed, the exit code is the highest that any of its rehearsals
  would have alone, counting a refused one as 3. So it's 0 or 1 only if they were all clean.
- When a sweep makes a trial, it notes the right heading, the right count of what's left behind and
  the right action to deal with first. That the trial ran with just the script and its own faults is
  only tested, and so is which trials are made.
- A sweep hides no trial. One that only faults an action's step is listed as it is. One that faults an
  undo step is covered by a line with that same fault, either under a worse heading, or under the same
  one and leaving at least as much behind. That every listed line is a real trial, with that trial's
  own faults and comment, is only tested.

## What's checked on every run
How the workflow ended, and which groups were rolled back, aren't proved. Before anything is printed,
they're checked against the ledger, and the program panics (exit code 101) unless:

- The workflow is stuck exactly when a step is still waiting for its answer.
- Otherwise, each rollback took in all of the workflow or of an optional group, and every other
  action succeeded or had its failure tolerated, and was left alone.

## What's only tested
- That workflows and scripts are read as they're written, that valid ones are accepted, and that
  others are refused. All that's proved of the parser is that it builds a well-formed tree.
- That each attempt ends as the script and the time limits say, so that a scripted failure reaches
  the ledger as a failure.
- That the workflow goes on after a tolerated failure.
- That steps start just when they should, which includes retries, time limits and optional groups.
  So it's only tested that an action doesn't start after one that it follows has been undone, or in
  a group that has failed for good.
- That a rollback undoes everything it safely can, and that branches don't hold each other back.
- That a rehearsal is only refused as too long if it is, and by the right name.
- That a rehearsal is refused for outlasting the clock only if it really would.
- That retries don't fill the memory, even with long names and reasons.
- That passing over actions never makes an optional group's rollback late.
- That a sweep makes the trials that it should, lists them in order and names what wasn't tried.
- That a sweep's line, pasted into the script, ends as the sweep says.
- The words of the reports, including how the list of what's left behind, the result and a sweep's
  list are printed.
- That the program doesn't panic.

Besides examples, the tests run random workflows through the parser and read the printed reports:

- src/rules.tests checks seven thousand against rules 1 to 8, 10 and 17 to 19 in NOTES.md, and works out
  from each timeline what the sections below it have to say. It tries others with every limit on
  lines up to their own length, with a time limit at a rollback's last moment, and at the clock's end.
- src/model.tests compares eleven thousand timelines, line by line, with a plain model's. Most are
  drawn with parallel groups, and with limits that tie with other events. The "not retried" and "not
  resumed" lines are left out. src/rules.tests checks the second kind, and only examples the first.
- src/sweep.tests sweeps about 2,500, and compares each report and exit code with those of a
  plain model, which writes out every trial's script. It also rehearses each listed line by itself.
