# Reviews

## 2027-01-07, at 842a09b (after `tolerate`)
**No bug found.**

### What was tried
- About 150,000 random workflows and scripts, two in three of them full of ties, through the built
  program. A separate checker read each report against rules 1 to 7, 9, 17 and 18 in NOTES.md, and
  worked out what had to be left behind. One in 40 was also swept, and each line rehearsed alone.
- The same workflows with a change that shouldn't matter: a tolerated failure as `ok` with
  `undo nothing`, parallel branches in reverse (where nothing ties), and parts wrapped in plain groups.
  Only the last made a difference, and only beside a `limit 0s`, where the extra group changes which
  branch gets to start. The rules for ties allow that.
- Reasons that hold `#`, commas, spaces, tabs, Persian, emoji or a timeout's own words. Misplaced
  settings, steps named `ok`, `fail` and `hang`, a 300-letter name, a BOM, CR LF and the largest numbers.
- Missing files, a folder, mistaken command lines, closed input and output, and a full disk.

### Known gaps, for the owner to decide
Each is as README.md or NOTES.md says, but could hurt a user. Worst first.

1. **A tolerated action is never undone, even after an attempt of its own failed.** With
   `do a retry 1 tolerate "exists" undo ua  do b undo ub` and the script
   `a: fail "connection reset", fail "exists"  b: fail`, the result is "cleanly rolled back", with
   nothing for a person. In real life, that pair of answers often means that the first attempt made
   the account. This bears on the open question in NOTES.md.
2. **A sweep never faults a step that the script names.** So to sweep the case where
   `a: fail "exists"` is tolerated is to give up trying `a: hang`. It's under "Not tried", but the exit
   code doesn't show it. With `do a timeout 5s undo ua` and `a: hang`, a sweep ends "0 clean, 0 NOT
   clean" and exits with 3, under a first line that says "Without faults".
3. **A check that times out isn't retried.** `do a timeout 5s retry 2 undo nothing` with `a: hang, ok`
   fails the workflow, since "a may have succeeded", though it has no effect to repeat. It exits with
   1 and isn't left for a person, an exception that NOTES.md gives and README.md doesn't.
4. **Sweeps can take minutes, and print nothing meanwhile.** Four of these ran at once, on four cores:

   | Workflow | Sweep | Time |
   |-|-|-|
   | 12 actions in a row, each `undo u retry 1000000 wait 1m` | `fail --undos` | 12s |
   | 30 of those | `fail --undos` | 81s |
   | 400 plain actions side by side | `both --undos` | 132s |
   | 500 plain actions in a row | `both --undos` | 60s |
   | 1,000 of those | `both --undos` | stopped after 7 minutes |

5. **An undo step that's retried "for ever" can't be swept.** Its `fail` trial comes under "Can't be
   rehearsed", with no word on what's left behind. `retry 60 wait 1s backoff 2` is enough for that,
   since the waits outlast the clock.
6. **A scripted answer that's never used isn't mentioned.** `a: ok, fail` completes and exits with 0.
   Only a step that never ran is listed as "never reached".

## 2027-01-07, at 44606f7 (a second look)
**No bug found.**

### What was tried
This looked where the review above didn't.
- About 325,000 random workflows, nested up to seven deep, through the built program. A separate
  checker tested the times of answers, timeouts, waits and graces, and the count of retries. It also
  tested that each "not retried", "not resumed" and "held back by" has a cause, and what's under
  "Completed without" and "never reached". One in ten was run again with every time multiplied by
  about a billion, and gave the same timeline, scaled.
- Files behind links, pipes as files, odd file names, UTF-16, NULs, the same content twice, swapped
  arguments, and a report piped back in as a script.
- Numbers and times in other notations, other languages' comments, and names that are nearly keywords.
- Nine shapes of large input, at 20,000 and 100,000 actions, groups or answers. At 20,000, each took
  1.5s or less. At 100,000, undoing them all took 12s, and a workflow that resumes once for each
  action took 61s. None needed over 200 MB.
- README.md's two sample reports, which are as shown.

### Known gaps, for the owner to decide
These add to the list above. None breaks a rule in README.md or NOTES.md. Worst first.

1. **A sweep never tries a step that fails and then recovers,** which can end worse than one that
   always fails, since it uses up a limit. With
   `workflow w limit 20s { do a takes 4s retry 1 wait 10s undo ua  do b takes 4s undo ub }`,
   `--sweep fail` says "2 clean, 0 NOT clean" and exits with 1. Yet `a: fail, ok` has `b` cut off,
   leaves both actions behind and exits with 3.
2. **A near miss of `manually` or `nothing` is taken as an undo step's name.** With
   `do b undo manual  do c undo none` and `c: fail`, the timeline says "manual  undid b", and the
   result is "cleanly rolled back". With `undo manually`, `b` would be left for a person.
3. **Another branch's failure can give a failed optional group a new attempt.** Here `charge` is
   declined at 1s and has no retry. While `o` waits for `slow`, `x` fails, so at 10s `w` resumes and
   `charge` runs again. Had `x` succeeded, `o` would have been rolled back.

       workflow w retry 1 { parallel p {
         scope o optional { parallel q { do charge undo refund  do slow takes 10s undo us } }
         do x takes 5s undo ux
       } }

   The script is `charge: fail "declined", ok  x: fail, ok`.
4. **An outer retry forgives a missed limit, with nothing run again.**
   `workflow w retry 1 { scope s limit 10s grace 1m { do a takes 30s undo ua } }` completes and exits
   with 0. Only the timeline shows that `s` was late.
5. **A workflow's limit doesn't keep it from being stuck.** Under `limit 1m`, an optional group's undo
   step that hangs, and has no timeout, gives "REACHED ITS LIMIT" and then "is stuck". NOTES.md says
   that limits don't apply to undo steps, but README.md only says that the rollback counts against them.
6. **Two slips on the command line get no warning.** `--sweep fail --sweep hang` tries only `hang`. An
   empty script on standard input, as when the command that feeds it has failed, gives "completed".
7. **Some pasted error messages can't be reasons.** There's no way to write a `"` in one. A tab or an
   invisible direction mark is refused as "expected a closing quote", though the quote is there.
   Neither README.md nor NOTES.md gives this rule.
