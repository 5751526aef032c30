# Reviews

## 2027-01-07, at 842a09b (after `tolerate`)
**No bug found.**

### What was tried
- About 150,000 random workflows and scripts, two in three of them full of ties, through the built
  program. A separate checker read each report against rules 1 to 7, 9, 17 and 18 in NOTES.md, and
  worked out what had to be left behind. One in 40 was also swept, and each line rehearsed alone.
- The same workflows with a change that shouldn't matter: a tolerated failure as `ok` with
  `undo nothing`, parallel branches in reverse (where nothing ties), and parts wrapped in plain groups.
  Only the last made a difference, and only beside a `limit 0s`, where the extra group changes which
  branch gets to start. The rules for ties allow that.
- Reasons that hold `#`, commas, spaces, tabs, Persian, emoji or a timeout's own words. Misplaced
  settings, steps named `ok`, `fail` and `hang`, a 300-letter name, a BOM, CR LF and the largest numbers.
- Missing files, a folder, mistaken command lines, closed input and output, and a full disk.

### Known gaps, for the owner to decide
Each is as README.md or NOTES.md says, but could hurt a user. Worst first.

1. **A tolerated action is never undone, even after an attempt of its own failed.** With
   `do a retry 1 tolerate "exists" undo ua  do b undo ub` and the script
   `a: fail "connection reset", fail "exists"  b: fail`, the result is "cleanly rolled back", with
   nothing for a person. In real life, that pair of answers often means that the first attempt made
   the account. This bears on the open question in NOTES.md.
2. **A sweep never faults a step that the script names.** So to sweep the case where
   `a: fail "exists"` is tolerated is to give up trying `a: hang`. It's under "Not tried", but the exit
   code doesn't show it. With `do a timeout 5s undo ua` and `a: hang`, a sweep ends "0 clean, 0 NOT
   clean" and exits with 3, under a first line that says "Without faults".
3. **A check that times out isn't retried.** `do a timeout 5s retry 2 undo nothing` with `a: hang, ok`
   fails the workflow, since "a may have succeeded", though it has no effect to repeat. It exits with
   1 and isn't left for a person, an exception that NOTES.md gives and README.md doesn't.
4. **Sweeps can take minutes, and print nothing meanwhile.** Four of these ran at once, on four cores:

   | Workflow | Sweep | Time |
   |-|-|-|
   | 12 actions in a row, each `undo u retry 1000000 wait 1m` | `fail --undos` | 12s |
   | 30 of those | `fail --undos` | 81s |
   | 400 plain actions side by side | `both --undos` | 132s |
   | 500 plain actions in a row | `both --undos` | 60s |
   | 1,000 of those | `both --undos` | stopped after 7 minutes |

5. **An undo step that's retried "for ever" can't be swept.** Its `fail` trial comes under "Can't be
   rehearsed", with no word on what's left behind. `retry 60 wait 1s backoff 2` is enough for that,
   since the waits outlast the clock.
6. **A scripted answer that's never used isn't mentioned.** `a: ok, fail` completes and exits with 0.
   Only a step that never ran is listed as "never reached".
