# Notes

## Open questions
SPEC.md is a brief. Where it can be read two ways, the program takes the more cautious one.

- **Is a rollback clean if an undo step fails, and then succeeds on a retry?** Taken as no. The
  result says that everything was undone, but not cleanly, and the step is listed for a person.
- **If an action can't be undone, are the actions before it still undone?** Taken as no, since an
  action is undone "only after the actions that followed from it". They're left in place and
  listed. Branches that ran beside it are still undone.
- **Did a step that ran out of time succeed?** Nobody knows. So it isn't retried, which might repeat
  a success, and it isn't undone, since it may not have completed. It holds back the actions before
  it, as a failed undo does.
- **What does it mean to retry a whole scope?** It resumes. Its finished steps stay finished, and
  nothing is undone between its attempts.

## Rules that must always hold
1. Only an action that completed is undone.
2. No action is undone twice.
3. An action isn't undone while one that followed from it is, or may be, still in effect.
4. A retry never repeats a step that succeeded, or that may have.
5. If an undo step fails, the workflow is never reported as cleanly rolled back.
6. Whatever a rollback leaves behind is listed for a person.
7. A rollback undoes everything that these rules let it.
