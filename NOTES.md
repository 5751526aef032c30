# Notes

## Rules that must always hold
1. Only an action that completed is undone. One whose failure was tolerated hasn't completed.
2. No action is undone twice.
3. An action isn't undone while one that followed from it is, or may be, still in effect. An action
   that failed, tolerated or not, or that says `undo nothing`, is never in effect.
4. A step is never attempted again if it succeeded, may have succeeded or had its failure tolerated.
5. If an undo step fails, the workflow is never reported as cleanly rolled back.
6. A rehearsal's report lists for a person all that's left behind, and nothing else, in an order
   that's safe to undo it in.
7. A rollback undoes everything that these rules let it.
8. The exit code is 0 or 1 only if nothing needs a person, and 0 only if the workflow completed. In a
   sweep, that goes for every rehearsal, and one that's refused needs a person.
9. No action starts in an optional group, or in the workflow, once it has failed for good. An action's
   step that times out fails the nearest of those for good, whatever retries are left on the way.
10. A script is either rehearsed as it's written or refused. No `times` in it is ignored.
11. No number of retries makes a rehearsal run out of memory, and a report is never cut short.
12. Having actions to pass over never makes an optional group's rollback late.
13. A line that a sweep lists, added to the script and rehearsed alone, ends just as the sweep says,
    and leaves as much behind.
14. A sweep hides nothing. A trial goes unlisted only if one that's at least as bad is listed for the
    same fault of the same undo step.
15. Only a failure with one of that step's own reasons is ever tolerated.
16. A rehearsal is refused for outlasting the clock only if it really would.

## Other rules

### Workflows and scripts
- Every action has to say how it's undone, and a group can't be empty.
- Steps, undo steps and groups all have different names. A name starts with an ASCII letter, goes on
  with letters, digits, `_`, `-` or `.`, and isn't a keyword.
- A `tolerate` may give the same reason twice. Spaces count in a reason, and one that's only spaces
  isn't empty. No reason can hold a Unicode line break, or a mark that changes the text's direction.
- A comment ends at any line break, including a bare CR. A vertical tab and Unicode's own line breaks
  are then refused. Only LFs count towards an error's line number.
- Groups nest at most 1,000 deep, which keeps the program within its stack.
- A script that names a step the workflow doesn't have, or names one twice, is refused. Steps that
  it names but that never ran are listed in the report.
- A script's answers are used up across all of a step's attempts, including those after a group
  resumes.

### Time
- What falls at one moment goes in this order, and otherwise in the order that the workflow is written.
  - Answers come first, so one at the very moment of a timeout or a limit counts.
  - Rollbacks then pass over what they can: into and out of groups, and over any action for which
    they start no undo step. If an optional group fails at the very moment of an outer limit, that
    includes the actions and groups that were just about to start.
  - Limits come next.
  - Starts come last. They include an undo step's start, even if it takes 0s, a group's attempt, and
    the end of a wait that's cut short. So that optional group is late if one of its branches was
    waiting to retry, even with nothing to undo.
- A step that succeeds during a grace has completed, but its group has still failed. A failure can
  be tolerated during a grace too, and that doesn't save the group either.
- An answer that would come after a timeout or a grace is never seen.
- A rehearsal outlasts the clock if a line of its timeline would come after the clock's end. So one
  that's stuck under a limit beyond the end is refused, but not one that only has a grace left, with
  no step to cut off.

### Optional groups
- A failure only counts against the nearest optional group, and not against one around that.
- An optional group that's stopped by a failure outside it doesn't roll itself back then. It's undone
  with the group around it, or resumed with that group unless it has failed for good.
- The workflow carries on after an optional group's rollback even if that wasn't clean, and then
  exits with 3. Such a group is never run or rolled back again.

### Reports
- If an undo step fails and then succeeds on a retry, the result says that everything was undone, but
  not cleanly, and the step is listed for a person.
- A stuck workflow lists everything that's in effect as left behind.
- A wait whose own length doesn't fit on the clock is `waiting over 292 million years to retry`.
- A rehearsal that's too long is refused by the name that its first line too many would have had.
  For a line such as "waiting 1m to retry its undo", that's the action's name.

### Sweeps
- Of the trials under one heading that leave as much behind, those with fewer faults come first. Then
  they go by the first fault, and then the second: the step that's written earlier comes first, and
  for the same step, `fail`, then `hang`, then its recovery. An action's step is written before its
  undo step.
- A trial that can't be rehearsed has no comment, and is placed as if it left nothing behind. Its
  steps count as tried.
- A sweep's last line counts only the listed trials. So if the first rehearsal isn't clean, the sweep
  exits with 3 even if that line says "0 NOT clean".
- The limit on a timeline's lines is for each trial. There's none on the number of trials.
