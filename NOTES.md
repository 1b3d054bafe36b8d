# Notes

## Rules that must always hold
README.md says what the wrapper, the supervisor, the family and the hold are, and gives the known
limits. A spared process doesn't count as one that remains.

1. Nothing is signaled before the deadline, unless the wrapper itself is told to stop, or the
   command has ended and the `--linger` time has run out. The ladder starts as soon as any of these
   happens.
2. Signals go out in the order of the ladder, and no step is skipped. No grace period is cut short
   while a process remains, and the next step comes once it's over.
3. A command that's found to have exited before the first signal keeps its own status. One that
   failed or had to be stopped never looks like a success, even if it started its own session. So an
   overdue command that exits with 0 gives 124.
4. An overdue command's status only counts with `--preserve-status`, and that option never changes
   which signals go out, to whom, or when.
5. No process is signaled if its start time no longer matches, if it isn't the command's, or if it's
   spared. What Linux itself sends doesn't count.
6. No descendant gets away by leaving the process group, by losing its parent, by being stopped or
   because another is spared, however fast it forks. The wrapper only returns when none remains, or
   the ladder is used up.
7. `--linger` and `--spare` only count once the command has ended. If it's overdue, all of its
   family gets the ladder.
8. No signal to the wrapper's own pid lifts the limit. Nor does one to the wrapper's process group,
   or one that the command sends to its own, unless the supervisor has to share that group.
9. Of the processes that a step goes to, none gets to act on that step's ending another before it
   has had the signal itself. The hold that this takes leaves nobody stopped, and isn't reported.
10. A stopped job gets each step's signal and grace period, in whatever session, and the step brings
    no HUP on it.
11. The report never says that a live process has ended, and only blames a step for a process's end
    if that step's signal reached it.
12. A report never destroys the command's standard output or error.
13. Once the wrapper tries to start the command, a file that's only for the report holds this run's
    report or nothing. So a killed run never replaces a later run's report.
14. No reader can hold up an overdue run for good.

## Other rules that a user would notice
### The command line
- A signal is written as `TERM`, `SIGTERM`, `term` or `15`. A ladder may repeat a signal, and a
  grace period may be `0s`. Only KILL may leave out its grace period. Options go before the
  deadline.
- STOP, TSTP, TTIN and TTOU are refused as steps. So are a step after KILL, a deadline of zero, a
  negative `--linger` time and an empty `--spare` NAME. A NAME may start with a dash.

### Starting the command
- Except with `--foreground`, the command starts in a new process group, and doesn't inherit the
  ignoring of HUP, INT or QUIT, as from `nohup`. It may leave that group or start a session, and is
  still the command. A signal that it sends to that group doesn't start the ladder.
- The supervisor is the command's parent. It gets the variable `ESCALATE_STAND_IN`, and the command
  never does.
- Children that the wrapper inherits through `exec` aren't the command's, and are left alone.
- A script with no `#!` line can't be run (126). Pass it to `sh`.
- If /proc hides the command from the start, no limit can be kept. The supervisor then tries to kill
  it at once, and the exit code is 125.

### The ladder
- A grace period ends early once nobody remains. KILL's lasts at least 5 s before anything is called
  a survivor.
- A ladder with no KILL may leave survivors, which are left running. They're a warning in the
  report, and don't change the exit code.
- A process that's born during a grace period waits for the next step, since it may be doing the
  cleanup. KILL is the exception, and goes to every newcomer.
- The hold sends STOP to all whom a step is for, parents first, and looks for new children once they
  have stopped. They then get the signal and CONT, children first, so a handler for CONT runs. A
  process that's alone isn't held, except for KILL. The step waits at most 1 s for them to stop, and
  a process that's slower than that, hidden or can't be signaled isn't covered by rule 9.
- Stopped processes get CONT just after each step's signal but KILL, and again whenever they stop
  during its grace period. Nothing is woken before the ladder starts. A job in another session that
  stops itself anew still gets HUP from Linux, if its shell ends before the next look.
- A process that a tracer has stopped is reported as woken, though only the tracer can release it.
  One that asks the supervisor to trace it stops at its next signal or `exec`, even before the
  deadline, and is never released. So only KILL ends it, and it doesn't get to clean up.
- A process that /proc shows to have exited is sent nothing but KILL.
- A signal that the kernel refuses isn't tried again within its step, whatever the cause. The
  process is reported as one that couldn't be signaled. If that's an overdue command, it counts as
  one that had to be stopped, even if it later exits with 0.

### Leftovers
- The `--linger` time counts from when the supervisor sees the command's end. One that's only
  stopped hasn't ended. A tie goes to the deadline.
- A `--spare` NAME is compared with the kernel's name for a process, as the JSON report shows it,
  and with each argument, counting the program's own.
- A process that's seen as the child of a spared one is spared too, at any time, but a parent or a
  sibling isn't. If a step had reached it already, as when it was hidden, its end is still reported
  as forced. A process stays spared if it's renamed or orphaned.
- A spared process isn't woken or waited for, and is no survivor. It's listed as `spared` if it's
  still there at the end, and as natural if it isn't. Sparing never changes the exit code.

### Signals to the wrapper
- TERM, INT, HUP, QUIT, USR1, USR2, ALRM, VTALRM, PROF, XCPU, IO, PWR or a real-time signal tells
  the wrapper to stop. That starts the ladder from its first step, and the signal isn't passed on to
  the command. Once the ladder has started, it only limits the wait for a reader.
- Ctrl-Z is ignored, except with `--foreground`, where it suspends the wrapper, the supervisor and
  the command.
- If the wrapper's exit code stands for a signal that it received, or for the command's death by
  INT, it dies of that signal. So Ctrl-C also stops the script that runs it, unless the command had
  already ended or the ladder had started.
- A status that `--preserve-status` passes on is always a plain exit, even if it's 130. The option
  doesn't apply if the ladder started because the wrapper was told to stop.
- If a signal that can't be caught, such as ABRT or KILL, ends the wrapper, the supervisor starts
  the ladder and reports that the wrapper received HUP.
- The supervisor has a process group of its own, except with `--foreground` or if the terminal is
  set to `stty tostop` at the start. In those cases, under `nohup`, it keeps to the deadline when
  the wrapper is killed. If `tostop` is turned on during a run, the supervisor is stopped as it
  prints the report, until that's undone and it gets CONT.

### What the report says
- "Natural" means that no signal from the ladder had a part in it. A process that its own parent
  killed first is natural, and so is one that had exited, but was still being cleared away, when a
  step came.
- The timeline says when the supervisor noticed something. It looks about every 100 ms before the
  ladder and every 10 ms during it, and less often if looking is slow. A process is shown under the
  last name that it was seen with, and one that comes and goes between looks may not be seen.
- Descendants that end while the command runs and before the ladder, or that are over before
  they're first seen, are counted and not listed.
- None of the program's own processes is listed or counted, delays the run's end, or outlives the
  run.

### Where the report goes
- The `--report` file is created or emptied once the command line has been accepted, and stays empty
  if the command can't be started. A pipe, a terminal or a device isn't opened until the end. The
  report is then saved whole, even if the command has removed the file. Emptying replaces the file
  as saving does, so another hard link keeps what it had.
- The command isn't started if the report couldn't be saved there. That's so of a folder, a missing
  folder, and a file that can't be replaced, as in a read-only folder.
- A `--report` file counts as standard output's or error's by any name, and by where that name leads
  at the moment of writing. If the stream isn't at the end of its file, as after
  `echo > /dev/stderr`, it's switched to appending, and stays that way for the caller.
- A report that can't be saved at the end goes to standard error, and counts as lost. One that was
  meant for standard error counts as lost if it can't be written there, even to a closed pipe.
- An output's 5 s count from when it last took anything, or was first tried, even if that was before
  the deadline. Standard error has its own 5 s after the `--report` output is given up on, unless
  it's the same one. A command line that can't be parsed has no deadline, so its message only gets
  the 5 s. A plain file, a device other than a terminal, and `--help` have no limit.
- Once the wrapper is dead, the report is printed even with `--quiet`, and a `--report` file that
  standard output or error goes to still gets it. A named pipe or a device doesn't, since its next
  reader may be a retry's. So a reader who's waiting to open that pipe goes on waiting.
- If the wrapper is killed in the instant that the report replaces the file, that goes ahead, and a
  later run waits for it. That wait needs a disk with locks, and ends with 125 after 5 s.
