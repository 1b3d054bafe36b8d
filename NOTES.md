# Notes

## Rules that must always hold
In these rules, a spared process doesn't count as one that remains.

1. Nothing is signaled before the deadline, unless the wrapper itself is told to stop, or the
   command has ended and the `--linger` time has run out. The ladder starts as soon as any of these
   happens.
2. Signals go out in the order of the ladder, and no step is skipped. No grace period is cut short
   while a process remains, and the next step comes once it's over.
3. A command that's found to have exited before the first signal keeps its own status. One that
   failed or had to be stopped never looks like a success, even if it started its own session. So an
   overdue command that exits with 0 gives 124.
4. An overdue command's status only counts with `--preserve-status`, and that option never changes
   which signals go out, to whom, or when.
5. No process is signaled if its start time no longer matches, if it isn't the command's, or if it's
   spared. What Linux itself sends doesn't count.
6. No descendant gets away by leaving the process group, by losing its parent, by being stopped or
   because another is spared, however fast it forks. The wrapper only returns when none remains, or
   the ladder is used up.
7. `--linger` and `--spare` only count once the command has ended. If it's overdue, all of its
   family gets the ladder.
8. No signal to the wrapper's own pid lifts the limit. Nor does one to the wrapper's process group,
   or one that the command sends to its own, unless the supervisor has to share that group.
9. Of the processes that a step goes to, none gets to act on that step's ending another before it
   has had the signal itself. The hold that this takes leaves nobody stopped, and isn't reported.
10. A stopped job gets each step's signal and grace period, in whatever session, and the step brings
    no HUP on it.
11. The report never says that a live process has ended, and only blames a step for a process's end
    if that step's signal reached it.
12. A report never destroys the command's standard output or error.
13. Once the wrapper tries to start the command, a file that's only for the report holds this run's
    report or nothing. So a killed run never replaces a later run's report.
14. No reader can hold up an overdue run for good.

## Other rules that a user would notice
- A signal is written as `TERM`, `SIGTERM`, `term` or `15`. A ladder may repeat a signal, and a
  grace period may be `0s`. STOP, TSTP, TTIN, TTOU, a step after KILL and a deadline of zero are
  refused. Options go before the deadline.
- Only KILL may leave out its grace period. The wrapper waits at least 5 s after it before it calls
  anything a survivor.
- The deadline is for the whole family. If the command exits in time, what it leaves behind may run
  until then, or until the `--linger` time has run out if that's sooner, and then gets the ladder.
  The command keeps its own status, even if that's 0.
- The `--linger` time counts from when the wrapper sees the command's end. One that's only stopped
  hasn't ended. A tie goes to the deadline, and a negative time is refused.
- From when the wrapper sees the command's end until the ladder starts, each leftover that it sees
  to match a `--spare` NAME is spared. So is each process that it sees as the child of a spared one,
  at any time, but not a parent or a sibling. It stays spared if it's renamed or orphaned.
- NAME has to be exactly a process's name or one of its arguments, counting the program's own. It
  may start with a dash, and can't be empty. The name is the kernel's, of at most 15 bytes, as the
  JSON report shows it.
- If a process's arguments can't be read, it can only match by its name. A read that hangs is given
  up after 1 s, so each such leftover makes a look, and so the ladder, that much later.
- A process that's first seen as a spared one's child after a step has reached it, as when it was
  hidden, is spared from then on. If it ends, it's still reported as forced.
- A spared process isn't woken or waited for, and is no survivor. It's listed as `spared` if it's
  still there at the end, and as natural if it isn't. Sparing never changes the exit code.
- If a spared process is stopped when the wrapper exits, and is still in the wrapper's session,
  Linux sends HUP and CONT to its orphaned group, which usually ends it. The wrapper doesn't prevent
  that, since a separate session would take the command's terminal away.
- A ladder with no KILL may leave survivors, which are left running. They're a warning in the
  report, and don't change the exit code.
- A process that's born during a grace period waits for the next step, since it may be doing the
  cleanup. So does one that's forked between the last look and the signal. KILL is the exception,
  and goes to every newcomer.
- As a step goes out, all whom it's for get STOP, parents first. The last look is taken once they
  have stopped. They then get the signal and CONT, children first, so a handler for CONT runs. A
  process that's alone isn't held, except for KILL. The step waits at most 1 s for them to stop,
  and a process that's slower than that, hidden or can't be signaled isn't covered by rule 9.
- Once a process that's stuck in the kernel has been held, as on a dead NFS mount or in `vfork`,
  only KILL breaks its wait. It dies of another signal when the wait is over.
- A job in another session that stops itself anew during a grace period still gets HUP from Linux,
  if its shell ends before the next look.
- A signal that the kernel refuses isn't tried again within its step, whatever the cause. The
  process is reported as one that couldn't be signaled.
- A grace period ends early once nobody remains.
- Stopped processes get CONT just after each step's signal, and again whenever they stop during its
  grace period. Nothing is woken before the ladder starts. A process that a tracer is holding counts
  as stopped too, so it's reported as woken, though only the tracer can release it.
- A process that asks the wrapper to trace it stops at its next signal or `exec`, even before the
  deadline, and the wrapper never releases it. So only KILL ends it, and it doesn't get to clean up.
- TERM, INT, HUP, QUIT, USR1, USR2, ALRM, VTALRM, PROF, XCPU, IO, PWR or a real-time signal to the
  wrapper starts the ladder from its first step, and isn't passed on itself. Once the ladder has
  started, they only limit the wait for a reader. Ctrl-Z is ignored, except with `--foreground`,
  where it suspends both the wrapper and the command.
- If the wrapper's exit code stands for a signal that it received, or for the command's death by
  INT, it dies of that signal. So Ctrl-C also stops the script that runs it, unless the command had
  already ended or the ladder had started. A status that `--preserve-status` passes on is always a
  plain exit, even if it's 130.
- "Natural" means that no signal from the ladder had a part in it. A process that its own parent
  killed first is natural, and so is one that had exited, but was still being cleared away, when a
  step came.
- An overdue command that couldn't be signaled counts as one that had to be stopped. So it gives
  124, even if it later exits with 0.
- With `--preserve-status`, an overdue command gives its own exit code, or 128 + the signal that
  killed it, in place of 124. The JSON report's `exit_code` is that code too. It stays 124 if the
  command exited with 0, or has no status when the ladder is used up. The option changes nothing if
  the command ended in time, or the ladder started because the wrapper was told to stop.
- The timeline says when the wrapper noticed something. It looks about every 100 ms before the
  deadline and every 10 ms after it, and less often if looking is slow. A process is shown under the
  last name that it was seen with, and one that comes and goes between looks may not be seen.
- Descendants that end while the command runs and before the ladder, or that are over before
  they're first seen, are counted and not listed.
- The supervisor, which `ps` shows as `escalate: supervisor`, is the command's parent
  and does the work. If a signal that can't be caught, such as ABRT or KILL, ends the wrapper, the
  supervisor starts the ladder and reports that it received HUP. The supervisor has a process group of its own,
  except with `--foreground` or if the terminal is set to `stty tostop` at the start. In those
  cases, under `nohup`, it keeps to the deadline when the wrapper is killed. If `tostop` is turned
  on during a run, the supervisor is stopped as it prints the report, until that's undone and it gets
  CONT.
- Once the wrapper is dead, the supervisor prints the report to standard error in place of saving it, even
  with `--quiet`. A `--report` file that standard output or error goes to still gets it. If the
  wrapper is killed in the instant that the report replaces the file, that goes ahead, and a later
  run waits for it. That wait needs a disk with locks, and ends with 125 after 5 s.
- A named pipe or a device counts as a file that's only for the report, since its next reader may be
  a retry's. So once the wrapper is dead, a reader who's waiting to open that pipe goes on waiting.
- A reader that takes less than 4 KB from a full pipe in 5 s counts as stalled, since Linux makes
  room that much at a time. A socket may make room in larger steps.
- The supervisor gets the variable `ESCALATE_STAND_IN`, and the command never does.
- Killing the supervisor, as by `pkill -9 -f escalate`, lifts the limit. The command runs on, and there's
  no report.
- The supervisor's process group isn't the command's own, even if the command joins it on purpose. After
  `setpgid(0, getppid())`, `kill -9 0` counts as killing the supervisor, just as `kill -9 $PPID` does.
- Except with `--foreground`, the command starts in a new process group, which it doesn't lead. So
  it can start a session, and `kill -- -$$` doesn't work. If it leaves the group, it's still the
  command. A signal that it sends to that group doesn't start the ladder or suspend the limit.
- No process of the wrapper's is listed or counted in the report, delays the run's end, or outlives
  the run.
- Except with `--foreground`, the command doesn't inherit the ignoring of HUP, INT or QUIT, as from
  `nohup`.
- Children that the wrapper inherits through `exec` aren't the command's, and are left alone.
- If the `--report` file is, by any name, the one that the wrapper's standard output or error goes
  to, the report is added to that stream, and the file is never emptied or replaced. What counts is
  where the name leads at that moment. The wrapper can't tell that of a log that only the command
  or a `tee` has opened.
- If a stream isn't at the end of its file, as after `echo > /dev/stderr`, it's switched to
  appending before it gets the report. It stays that way for the caller.
- A report that can't be saved at the end goes to standard error, and turns an exit code of 0 into
  125. So does one that was meant for standard error and can't be written there, even to a closed
  pipe.
- An output's 5 s count from when it last took anything, or was first tried, even if that was before
  the deadline. Standard error has its own 5 s after the `--report` output is given up on, unless
  it's the same one. A command line that can't be parsed has no deadline, so its message only gets
  the 5 s. A plain file, a device other than a terminal, and `--help` have no limit.
- The `--report` file is created or emptied once the command line has been accepted, and stays empty
  if the command can't be started. A pipe, a terminal or a device isn't opened until the end. The
  report is then saved whole, even if the command has removed the file.
- If the report couldn't be saved there, the wrapper exits with 125 and doesn't start the command.
  That's so of a folder, a missing folder, and a file that can't be replaced, as in a read-only
  folder. Emptying replaces the file as saving does, so another hard link keeps what it had.
- A script with no `#!` line can't be run (126). Pass it to `sh`.
- If /proc hides the command from the start, no limit can be kept. The wrapper then tries to kill it
  at once, and exits with 125.
