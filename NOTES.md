# Notes

## Open questions
None.

## Rules that must always hold
1. Only an action that completed is undone.
2. No action is undone twice.
3. An action isn't undone while one that followed from it is, or may be, still in effect.
4. A retry never repeats a step that succeeded, or that may have.
5. If an undo step fails, the workflow is never reported as cleanly rolled back.
6. Whatever a rollback leaves behind is listed for a person.
7. A rollback undoes everything that these rules let it.
8. What's left behind is listed in an order that's safe to undo it in, and nothing else is listed.
9. The exit code is 0 or 1 only if nothing needs a person, and 0 only if the workflow completed.
10. Once a step has timed out, no action starts in the nearest optional group around it, or if
    there's none, in the workflow.
11. A script is either rehearsed as it's written or refused. No `times` in it is ignored.
12. No number of retries makes a rehearsal run out of memory, and a report is never cut short.
13. Having actions to pass over never makes an optional group's rollback late.
14. A line that a sweep lists, added to the script and rehearsed alone, ends just as the sweep says,
    and leaves as much behind.
15. A sweep hides nothing. A trial goes unlisted only if one that's at least as bad is listed for the
    same fault of the same undo step.
16. A sweep exits with 0 or 1 only if every rehearsal in it was clean.
17. Only a failure with one of that step's own reasons is ever tolerated.
18. A step whose failure was tolerated is never attempted again, and its action is never undone.
19. Once an optional group has failed for good, no action in it starts.
20. A rehearsal is refused for outlasting the clock only if it really would.

By rules 1, 3 and 4, an action that can't be undone holds back those before it, and a step that timed
out is neither retried nor undone. An action that says `undo nothing` is never in effect, so it holds
nothing back and isn't listed, even if it timed out.

An action whose failure was tolerated lets the workflow go on, but it hasn't completed, and like any
that failed, it had no effect. So by rules 1, 7 and 8 it isn't undone, holds nothing back and isn't
listed, even if it says `undo manually` or the workflow is stuck.

The list in rules 6 and 8 is in a rehearsal's own report. For each trial, a sweep gives that list's
size and its first action, and by rule 14 the trial's line brings up the rest.

## Other rules
- A rollback isn't clean if an undo step fails, and then succeeds on a retry. The result says that
  everything was undone, but not cleanly, and the step is listed for a person.
- Nothing is undone between a group's attempts.
- Every action has to say how it's undone, and a group can't be empty.
- Steps, undo steps and groups all have different names. A name starts with an ASCII letter, goes on
  with letters, digits, `_`, `-` or `.`, and isn't a keyword.
- A `tolerate` may give the same reason twice. Spaces count in a reason, and one that's only spaces
  isn't empty.
- A comment ends at any line break, including a bare CR. A vertical tab and Unicode's own line breaks
  are then refused. Only LFs count towards an error's line number.
- Groups nest at most 1,000 deep, which keeps the program within its stack.
- A script that names a step the workflow doesn't have, or names one twice, is refused. Steps that
  it names but that never ran are listed in the report.
- A script's answers are used up across all of a step's attempts, including those after a group
  resumes.
- At one moment, answers come first, then whatever rollbacks pass over, then limits, and then new
  starts. So an answer at the very moment of a timeout or a limit counts, and so does a rollback that
  has no undo step left to start or to wait for. Other ties go in the order that the workflow is
  written.
- A rollback passes over a group by going into or out of it, and over any action for which it starts
  no undo step, whatever the reason.
- If an optional group fails at the very moment of an outer limit, its rollback also passes over
  the actions and groups that were just about to start.
- In a tie, these count as starts: an undo step's start, even if it takes 0s, a group's attempt, and
  the end of a wait that's cut short. So if an optional group fails at the very moment of an outer
  limit, while another of its branches is waiting to retry, the limit comes before its rollback has
  begun, even if there's nothing to undo.
- A step that succeeds during a grace has completed, but its group has still failed. A failure can
  be tolerated during a grace too, and that doesn't save the group either.
- An answer that would come after a timeout or a grace is never seen.
- Limits don't apply to undo steps. Only their own timeouts do.
- A timed-out step rules out the retries of the groups around it, up to the nearest optional one.
- The workflow carries on after an optional group's rollback even if that wasn't clean, and then
  exits with 3. Such a group is never run or rolled back again.
- An optional group that's stopped by a failure outside it doesn't roll itself back. It's resumed or
  undone with the group around it. But if it has failed for good, it's rolled back at the moment when
  it would have been resumed. If a step of its own has timed out, its line names that step, whatever
  else has failed.
- A failure only counts against the nearest optional group, and not against one around that.
- A rehearsal that's too long is refused by the name that its first line too many would have had.
  For a line such as "waiting 1m to retry its undo", that's the action's name.
- A stuck workflow lists everything that's in effect as left behind.
- A rehearsal outlasts the clock, about 292 million years, if a line of its timeline would come after
  that. It's then refused with exit code 2. So one that's stuck under a limit beyond the clock's end is
  refused, but not one that only has a grace left, with no step to cut off.
- A wait whose own length doesn't fit on the clock is `waiting over 292 million years to retry`.
- Under a sweep's heading, trials that leave more behind come first, and then those with fewer faults.
  Then they go by the first fault, and then the second: the step that's written earlier comes first,
  and for the same step, `fail`, then `hang`, then its recovery. An action's step is written before its
  undo step.
- A trial that can't be rehearsed has no comment, and is placed as if it left nothing behind. Its
  steps count as tried.
- A sweep's last line counts only the listed trials. So if the first rehearsal isn't clean, the sweep
  exits with 3 even if that line says "0 NOT clean".
- The limit on a timeline's lines is for each trial. There's none on the number of trials.
- `--help` prints the help even if it's given twice.
