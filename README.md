# rehearse

`rehearse` shows what a workflow undoes when one of its steps fails, and what it leaves behind. It's
for an engineer who is designing a job of many steps, such as onboarding a customer, in which the
ninth step can fail after the others have had their effects.

You write the workflow, with an undo step for each action, and a script that says which steps fail.
The command runs the workflow on a pretend clock, so nothing is really done. It prints a timeline, the
undo steps taken, what's left behind and what needs a person's attention.

## Rehearsing a workflow
The file examples/order.flow holds this workflow:

    workflow order {
      do reserve_stock undo release_stock
      parallel prepare {
        do charge_card takes 3s retry 2 wait 5s
          undo refund_card
        do print_label undo void_label
      }
      do book_courier timeout 30s undo cancel_courier
    }

The file examples/order.script makes three of its steps fail:

    charge_card: fail "gateway busy", ok
    book_courier: fail "no van"
    refund_card: fail "card expired"

Build the program, and rehearse that workflow against that script:

    stet build
    tmp/main examples/order.flow examples/order.script

It prints this report:

    Timeline
       0s  reserve_stock  started
       1s  reserve_stock  succeeded
       1s  charge_card    started
       1s  print_label    started
       2s  print_label    succeeded
       4s  charge_card    FAILED (gateway busy)
       4s  charge_card    waiting 5s to retry
       9s  charge_card    started (attempt 2)
      12s  charge_card    succeeded
      12s  book_courier   started
      13s  book_courier   FAILED (no van)
      13s  order          failed, so it's rolled back
      13s  refund_card    started to undo charge_card
      13s  void_label     started to undo print_label
      14s  refund_card    FAILED to undo charge_card (card expired)
      14s  void_label     undid print_label
      14s  reserve_stock  not undone: charge_card has to be dealt with first

    Undo steps taken
      14s  refund_card  FAILED to undo charge_card (card expired)
      14s  void_label   undid print_label

    Left behind
      charge_card    still in effect, since its undo failed
      reserve_stock  still in effect, held back by charge_card

    Needs attention
      refund_card failed. Undo charge_card by hand.
      Work through what's left behind in the order listed.

    Result: order failed, and was NOT fully rolled back.

The exit code is 0 if the workflow completed, 1 if it was cleanly rolled back, 2 if it couldn't be
rehearsed, and 3 if it needs a person's attention, as this one does.

If you give no script, every step answers `ok`, which may still come too late for a timeout or a
limit. To read the script from standard input, write `-` in its place:

    echo 'deploy_site: fail' | tmp/main examples/onboarding.flow -

A rehearsal is refused, with no report, if its timeline would have more than 1,000,000 lines, not
counting the heading. A large `retry` isn't an error in itself. A rehearsal is also refused if it
really gets past the clock's end, after about 292 million years. It isn't refused for a wait, an
answer, a timeout, a limit or a grace that's cut short or never reached.

## Writing a workflow
A file holds one `workflow NAME { … }`. These parts go inside it, and groups can be nested:

| Write | For |
|-|-|
| `do NAME undo NAME` | an action: a step, and the step that undoes it |
| `do NAME undo nothing` | an action with no effect to undo, such as a check |
| `do NAME undo manually` | an action that only a person can undo |
| `scope NAME { … }` | a group whose parts run one after another |
| `parallel NAME { … }` | a group whose parts run side by side, as branches |

An undo step can't be named `manual`, `manually`, `none` or `nothing`, whatever its capitals. Other
slips, such as `undo manualy`, are taken as names, and such a step answers `ok` like any other.

Settings go after the name of a step, an undo step, a group or the workflow:

| Setting | On | Means |
|-|-|-|
| `takes 3s` | a step | How long it takes, unless the script says. The default is 1s. |
| `timeout 20s` | a step | How long each attempt is waited for. |
| `retry 2 wait 5s backoff 3` | a step or a group | Up to 2 more attempts after a failure, the first after 5s and the next after 15s. `backoff` can be left out, or both it and `wait`. A group resumes: what has succeeded stays, and the rest gets its retries and limits afresh. |
| `tolerate "already exists", "duplicate"` | an action's step, but not an undo step | If an attempt fails with one of these reasons, the workflow goes on as if it had succeeded. |
| `limit 5m grace 30s` | a group | It fails unless it's done in 5m, counting all its attempts. Steps that are running then get 30s more to answer, or with no `grace`, none. |
| `optional` | a group inside the workflow | If it fails, it alone is rolled back, and the workflow carries on. |

Times are whole numbers of `ms`, `s`, `m`, `h` and `d`, as in `1h30m`. `#` starts a comment.

**When something fails** for good, nothing new starts in the workflow, or in the nearest optional
group. Steps that are running are waited for. Then the completed actions are undone, latest first,
and branches side by side. An action that can't be undone holds back the actions that it followed
from, but not the branches beside it.

**An optional group has failed for good** once a failure or a limit, its own or inside it, leaves no
retry to take from there up to and including that group. That holds whether a failure outside stops it
earlier or later, and being stopped uses up no retry. No outer retry runs it again. When it would have
been resumed, it's rolled back. The timeline says `not resumed: it has failed for good`, or if a step
of its own timed out, that the step may have succeeded.

**Limits don't apply to undo steps,** so one that hangs with no `timeout` leaves the workflow stuck.
But the time that an optional group's rollback takes does count against the limits around it. The
rollback is in time if it has no undo step left to start or to wait for at the very moment of such a
limit.

**A failure that's tolerated** isn't retried, fails no group, and isn't run again when a group resumes.
The timeline says `FAILED, but tolerated (already exists)`. The step had no effect, so a rollback
doesn't undo it, and it's never left behind. Reasons are quoted as in a script, and can't be empty.
The whole reason has to match, capitals included. A timeout is never tolerated, and nor is a `fail`
with no reason, such as a sweep's fault.

**A step that runs out of time** may or may not have happened. So it's never retried or undone, and
is left for a person, along with what it holds back. A step with `undo nothing` that times out isn't
retried either, but it holds nothing back and isn't left for a person. A `grace` gives a slow step the
chance to finish and be undone cleanly. If a step never answers and nothing times it out, the workflow
is stuck.

## Writing a script
Each line names a step or an undo step, and gives the answers to its attempts in order. The last
answer repeats for ever, so `times` on it is refused. A step that isn't named answers `ok`.

    charge_card: fail "gateway busy" after 2s times 2, ok
    deploy_site: ok after 3m
    refund_card: hang

An answer is `ok`, `fail` with an optional reason, or `hang`, which never comes. A step that fails
is taken to have had no effect. A reason goes in double quotes, and can't hold a `"`, a tab or another
control character. The folder examples/ has four scripts for onboarding.flow.

## Sweeping for faults
A sweep saves you from writing a script for each step that could go wrong. `--sweep KIND` tries a
fault in every action's step, and shows the worst first. KIND is `fail`, `hang` or `both`. Add
`--undos` to try the undo steps too. An option that's given twice is refused, unless it's `--help`.
This command sweeps the workflow above:

    tmp/main --sweep fail --undos examples/order.flow

It prints this in place of the usual report:

    Without faults: order completed.

    Needs a person
      charge_card: fail  void_label: fail  # leaves 2, first print_label
      print_label: fail  refund_card: fail  # leaves 2, first charge_card
      charge_card: fail  release_stock: fail  # leaves 1, first reserve_stock

    Cleanly rolled back
      reserve_stock: fail
      charge_card: fail
      print_label: fail
      book_courier: fail

    Completed
      charge_card: fail times 2, ok

    Not tried
      cancel_courier

    Result: 5 clean, 3 NOT clean.

A fault is a script line, so `fail` or `hang` holds for every attempt. A trial is a fresh rehearsal of
the script, if there is one, with faults added. A step that the script names never gets a fault.

1. The script is first rehearsed as it is. If that's refused, so is the sweep.
2. Each action whose step started in it gets a trial for each kind of fault. These are all listed.
3. A step that was attempted more than once in its `fail` trial gets one more, in which the last of
   those attempts answers `ok`. Attempts after a group resumes count too. These are all listed as well.
   Earlier recoveries aren't tried, though one could end worse. Nor is an undo step's recovery, or that
   of a step whose `fail` trial can't be rehearsed.
4. With `--undos`, each undo step that started in the first rehearsal or in one of those trials gets
   one more for each kind, which keeps the fault that it already had. For each undo step and kind of
   fault, only the worst trial is listed.

The headings, worst first, are "Can't be rehearsed" (it's too long, or would outlast the clock),
"Stuck", "Needs a person", "Cleanly rolled back" and "Completed". Only the last two are clean. Under
each, trials that leave more behind come first. A comment says how many actions that is, and which to
deal with first. To see a trial's whole report, paste its line into the script. "Not tried" names the
actions' steps, and with `--undos` the undo steps, that never got a fault.

The exit code is the highest among the first rehearsal and the trials, and a trial that can't be
rehearsed counts as 3.

A sweep of 200 actions in a row takes about 2s with `--sweep both --undos`, and one of 500 about 40s.
As parallel branches, 200 take over 20s.

## What's proved and what's only tested
SPEC.md makes these promises, and each is proved for every workflow and script:

- **Only an action that completed is undone, and at most once.**
- **An action is only undone after those that followed from it.** When its undo starts, each of them
  has failed, been undone, not started or says `undo nothing`. One action follows from another if
  it's in a later part of a scope, or of the workflow, that holds both.
- **A retry never repeats a step that succeeded.** Nor does it repeat one that timed out, or whose
  failure was tolerated.
- **If an undo step fails, the workflow is never reported as cleanly rolled back,** or as a plain
  "completed". The same goes if an undo step times out, or if anything is left behind.

The proofs are about the ledger (src/ledger.stet), which records each attempt, and from which the
report is made. The first three promises hold because the ledger checks them whenever a step starts,
and the program panics rather than break one. That the workflow and the recorded outcomes match your
files is only tested, and so is the wording of what's printed.

These are proved too:

- "Left behind" lists just the actions that are, or may be, in effect and aren't meant to stay. Each
  is there once, and before any that it follows from.
- The result and the exit code agree with how the workflow ended, with what's left behind and with
  any undo step's failure. A run that stops with an error message exits with 2. The proof leaves out
  `--help` and a mistaken command line.
- An attempt is only recorded as tolerated if its reason is one of that step's own. Such an action is
  never undone.
- A rehearsal that's reported has at most 1,000,000 entries in its ledger.
- A sweep's exit code is the highest among its rehearsals. It notes the right heading and comment for
  each trial that it makes. It leaves a trial out only if it lists one that's at least as bad for the
  same fault of the same undo step.

How the workflow ended, and which groups were rolled back, aren't proved. They're checked against the
ledger on every run (src/rehearsal.stet), and if they disagree, the program panics with exit code 101.

The rest is only tested, which includes these things:

- Workflows and scripts are read as they're written, and mistaken ones are refused.
- Steps start and end just when they should, given the retries, limits, optional groups and tolerated
  failures. So it's only tested that no action starts after one that it follows from has been undone,
  or in a group that has failed for good.
- A rollback undoes everything that it safely can.
- The timeline has a line for each entry in the ledger. A rehearsal is only refused for its length or
  for the clock's end if it has to be.
- A sweep makes the right trials, with the right faults, and lists them in order. Each of its lines is
  a real trial, and ends as the sweep says when it's pasted into the script.
- Retries don't fill the memory, and the program doesn't panic.

`stet prove` checks the proofs, and `stet test --scripts` runs the tests. Those in src/command run the
whole command on examples. Others run thousands of random workflows:

- src/rules.tests checks their reports against rules 1 to 7, 9 and 15 in NOTES.md.
- src/model.tests compares their timelines with a plain model's, apart from the "not retried" and
  "not resumed" lines. src/sweep.tests compares their sweeps with another model's.
- src/limits.tests and src/clock.tests try them right at a limit, and at the clock's end.
