# rehearse

Runs a workflow on a pretend clock against a script of successes and failures, and shows what gets
undone and what is left behind.
