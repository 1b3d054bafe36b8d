# Notes

## Open questions about the spec
- **What if the command exits in time, but leaves processes behind?** The deadline is taken to be for
  the whole family. They may run until then, and then get the ladder. The command keeps its own
  status. So a leftover daemon makes the wrapper wait for the full deadline.
- **What if processes outlast a ladder that has no KILL?** They're reported as survivors and left
  running, since the user may have left KILL out on purpose. The default ladder ends with KILL.
- **Does a process that's born during a grace period get that step's signal?** No, because it may
  be doing the cleanup. It gets the next step. KILL is the exception, and goes to every newcomer.

## Rules that must always hold
1. Nothing is signaled before the deadline, unless the wrapper itself is told to stop.
2. Signals go out in the order of my ladder, and no step is skipped.
3. No grace period is cut short while a process remains.
4. A command that's found to have exited before the first signal keeps its own status, and one that
   had to be stopped never looks like a success.
5. A process whose start time no longer matches is never signaled, and nor is any other that isn't
   the command's.
6. No descendant gets away by leaving the process group, by losing its parent or by being stopped.
   The wrapper only returns when they're all gone, or the ladder is used up.
7. The report blames a step for a process's end only if that step's signal reached it.
