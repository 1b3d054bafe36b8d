# escalate

A time limit for Linux commands. When a command is overdue, `escalate` sends it and all of its
descendants a ladder of signals, each with a grace period, and reports which step ended each one.
That includes processes that left the group, lost their parent or were stopped.

Build it with `stet release -o out/escalate`, and run it like this:

    $ out/escalate --ladder INT:1s,TERM:1s,KILL 1s \
        sh -c 'setsid sleep 60 & (trap "" INT TERM; exec sleep 61) & sleep 62'
    escalate: forced: the command was killed by step 1 (INT)
    timeline:
      0.000s  started sh[838]
      0.103s  sleep[839] left the process group
      1.000s  the deadline passed
      1.004s  step 1: INT, with 1s of grace
      1.004s  sent INT to sh[838]
      ...
      3.010s  step 3: KILL
      3.010s  sent KILL to sleep[840]
      3.011s  sleep[840] was killed by KILL
      3.011s  finished
    processes:
      838  sh     forced  was killed by step 1 (INT)
      839  sleep  forced  was killed by step 2 (TERM)
      840  sleep  forced  was killed by step 3 (KILL)
      841  sleep  forced  ended after step 1 (INT)

The usage is `escalate [options] DEADLINE COMMAND [ARGUMENT...]`. Times are written like `250ms`,
`90s` or `1h30m`.

| Option | What it does |
|-|-|
| `-l`, `--ladder STEPS` | `SIGNAL:GRACE` steps, with commas between. The default is `TERM:10s,KILL` |
| `--linger TIME` | Once the command has ended, starts the ladder for what it left behind after this long, unless the deadline comes first. `0s` is allowed |
| `--spare NAME` | Once the command has ended, leaves running each process that has exactly this name or argument, and its descendants. It can be repeated |
| `--preserve-status` | Exits with an overdue command's own status in place of 124, unless that's 0 |
| `-r`, `--report FILE` | Writes the report there, and not to standard error. The file is emptied before the command starts. But if standard output or error goes to it, the report is added to that stream |
| `--json` | Writes the report as JSON, with `exit_code`, `steps`, `processes` and a `timeline` in seconds |
| `-q`, `--quiet` | Prints no report to standard error if nothing had to be signaled |
| `-f`, `--foreground` | Keeps the command in the caller's process group, so that it can read the terminal |

| Exit code | When |
|-|-|
| The command's own, or 128 + its signal | It ended by itself, even if its leftovers had to be stopped |
| 124 | It was still there when the ladder started, at the deadline |
| The command's own, or 128 + its signal, in place of 124 | With `--preserve-status`, so death by TERM gives 143, and by KILL 137. It stays 124 if the command outlasted the ladder, or exited with 0 |
| 128 + the signal | The wrapper got TERM, INT or the like, and so started the ladder early |
| 125 | The wrapper was used wrongly or failed, the report file can't be written at the start, or the command succeeded but the report was lost |
| 126, 127 | The command can't be run, or wasn't found |

A command that had to be stopped never looks like a success, even with `--preserve-status`. So a
runner that catches TERM should say how far it got with a code other than 0. The report still calls
it `forced`, and its `exit_code` in JSON is the preserved one.

As under timeout(1), the command doesn't lead its process group. So it can start a session of its
own, and is still the command if it does. To signal its group it can use `kill 0`, but not
`kill -- -$$`.

Each process is `natural`, `forced`, `spared` or `survived`. "Killed by step 2" means that its
status shows that it died of that step's signal. "After step 2" means that this was the last step to
reach it, and that it then exited, died of something else, or had its status collected by its own
parent.

## Pipelines, readers and retries
The family is held for a moment as each step goes out. So a pipeline's reader has had the signal
before it can see its writer end, and a stopped job is woken before its shell dies.

Once the deadline has passed, or the wrapper has been told to stop, it gives up on any output that
has taken nothing for 5 s, such as a full pipe or a named pipe with no reader. That goes for its own
error messages too. The report then counts as lost, so 0 becomes 125 and other codes stand. A slow
reader gets all of it, so long as it takes 4 KB from a pipe every 5 s.

Once the wrapper that you started is dead, as after KILL, its run no longer touches a file that's
only for the report. The ladder still runs, and the report is printed to standard error. The file
stays empty unless a later run uses it, so it's safe to retry with the same `-r`.

## A build with a daemon
This build is over at once, but leaves an agent that the next one wants, and a stray `sleep`.
Without the two options, the wrapper would wait ten minutes and then stop both.

    $ out/escalate --spare ssh-agent --linger 2s 10m sh -c 'ssh-agent > agent.env; sleep 60 &'
    escalate: natural: the command exited with 0
    timeline:
      0.000s  started sh[912]
      0.020s  sh[912] exited with 0
      0.020s  ssh-agent[914] left the process group
      0.020s  spared ssh-agent[914]
      2.028s  the leftovers' time ran out
      2.028s  step 1: TERM, with 10s of grace
      2.028s  sent TERM to sleep[915]
      2.034s  sleep[915] was killed by TERM
      2.034s  finished
    processes:
      912  sh         natural  exited with 0
      914  ssh-agent  spared   was left running
      915  sleep      forced   was killed by step 1 (TERM)

Gradle's daemon is just `java` by name, so spare it by the argument that names its class, with
`--spare org.gradle.launcher.daemon.bootstrap.GradleDaemon`. In JSON, the two events are `spared`
and `linger`.

A name only counts between the command's end and the start of the ladder. So if the command is
overdue nobody is spared, since the daemon may be what hung. There are some limits:
- With `--linger 0s`, a daemon that hasn't yet taken its name isn't spared.
- Nor is a daemon's child that's orphaned before it's seen, unless it matches in time itself.
- Reading a leftover's arguments is given up after 1 s, and it can then only match by its name. Each
  leftover whose read hangs can make the ladder that much later.
- A spared process that holds the caller's pipe keeps it open, so `escalate … | tee log` goes on
  waiting. Send the daemon's output elsewhere.
- If a spared process is stopped when the wrapper exits, and has no session of its own, Linux itself
  sends HUP and CONT to its process group, as it does to any that's orphaned.

## What's proved
These rules say what the wrapper does with the system's answers, whatever those are. They don't say
that an answer is true, or that a call returns on time or at all. So it isn't proved that every
process is really stopped, or that the wrapper ends.

A *look* is one reading of /proc. A process *remains* until it's spared, or the wrapper is told that
it has ended.

**Time**
- The run gets the deadline, the linger time and the names to spare from the command line, and the
  ladder that `--ladder` was parsed to.
- No step is taken before the deadline, unless the wrapper was told to stop, or the command has
  ended and the linger time has passed since then. That the clock starts with the command is only
  tested.
- The ladder does start. The wrapper never asks to sleep past the deadline, or the end of the linger
  time. Once it has seen that either has passed, or been told to stop, it begins the first step
  with no more sleep and at most one more look, unless nobody remains.
- No grace period is cut short, and nor is the ladder, while a known process remains or the kernel
  says that the wrapper has a child that isn't spared. A grace period counts from after its signal
  went out, and KILL's is at least 5 s.
- The next step does come. The wrapper never asks to sleep past a grace period's end, and only goes
  on waiting while each new reading of the clock is before it.

**Signals**
- The steps are taken in order, and none is skipped. A step sends only its own signal, STOP and
  CONT.
- Before a step's signal goes to anyone, STOP is tried on all who are due it, unless that's just one
  process and the signal isn't KILL. The wrapper asks to wait for each that it reached. CONT is
  tried on each of those afterward, and only once the signal has been tried on all.
- A step tries its signal on every process that's known to remain. That's proved for one that hasn't
  been signaled yet. That it gets the later steps too, including KILL, is only tested.
- Every child that a look shows of the wrapper, or of a known process that it also shows, becomes
  known, at any depth and in any group. None is forgotten while it's alive, or once it's been spared
  or a step has reached it.
- Except under KILL, CONT is tried on every process that was last seen stopped and isn't spared,
  after the step's signal and after each look in its grace period.
- Under KILL, newcomers that aren't spared get KILL after each look.
- The ladder never signals a stranger. Its signals go only to the command, the wrapper's own
  children, processes that a look showed together with one of these in a group that was made for or
  by the command, and their descendants.
- Its signals go out by pid and start time together, never by a bare pid. A process whose pid is
  seen with another start time counts as ended, and is sent no more steps.
- The command is started as a member of a process group, and never as its leader. That's the
  wrapper's own group only with `--foreground`.

**Sparing**
- Once a process is spared it stays so, and the wrapper sends it nothing, not even CONT.
- Nobody is spared unless some process was found to match after the kernel gave the command's
  status, and before the first step. At each look in that time, every known process that remains is
  tried against the names, and is spared if its name or an argument is exactly one of them.
- After any look, no known process remains that it showed as the child of a spared one that it also
  showed. Nobody is spared but by matching, or as a descendant of a spared one.

**Results**
- An orphan's status is only believed if it's found to be gone, and the command isn't waited for
  while it's seen to be alive.
- The command's recorded status is one that the kernel gave for it, and it has one once it's been
  reaped. If no signal reached it or was refused, that status is the run's exit code.
- The run's exit code is 0 only if the command exited with 0, and no signal that it could act on is
  recorded for it.
- If the command had to be stopped, the code is 124, or 128 + a signal that told the wrapper to
  stop. That it's the latter whenever such a signal started the ladder is only tested.
- With `--preserve-status`, and only then, the command's recorded status takes the place of that
  124, if it has one and it isn't 0.
- The wrapper exits with the run's exit code, except that a report that can't be written turns 0
  into 125. It dies of INT whenever that code is 130, unless the command itself exited with 130, or
  that's an overdue command's preserved status.
- The wrapper only makes itself die of a signal that told it to stop, of an INT that ended the
  command with no help from the ladder, or of one that killed the supervisor.
- A process's end is put down to a signal only if the kernel accepted that signal for it. That the
  report names the right step is only tested.

**The report file**
- The wrapper starts nothing until the file has been saved anew, unless it's a pipe, a device, or
  where standard output or error goes.
- Before it replaces a file, the wrapper has checked that neither of those streams goes to it.
- At the end, unless a stream goes to it, the report's file or pipe is only opened after a check has
  found the wrapper alive.

**Readers**
- The writes that can block only go to a stream that was seen to be a plain file, or to a name that
  was seen not to be a pipe. `--help` is the exception.
- A write to any other output offers its text in order, and only succeeds if all of it was taken.
- The test for giving up is true just when the time given is 5 s ago or more, and the deadline has
  passed or the wrapper has been told to stop. That it's given the right times, knows of a signal
  that came during the run, and is acted on, is only tested.

## What's only tested
Besides the parts that are named above, these are only tested:
- Reading /proc, which includes a process's name and arguments, and telling that it's stopped,
  hidden or has exited. A process that /proc shows to have exited is sent nothing but KILL.
- That the hold does its job: the order in which processes are held and let go, finding those that
  were just forked, and so that no reader sees its writer end and no stopped job gets HUP. That it
  waits at most 1 s in all.
- That a process that asks to be traced gets every step.
- Telling that the wrapper is dead, checking that again just before the report replaces the file,
  and the lock that makes a later run wait.
- That the command's end is recorded at the time that it's first seen, and that even `--linger 0s`
  leaves time for a look that begins after it.
- Sparing the child of a spared process that's hidden.
- Finding a process that joins the command's group from outside.
- Which signals the wrapper catches, and that the limit holds when one ends it. All 64 are tried,
  on its pid and on its process group.
- Handing the arguments and signals on to the supervisor, which keeps inherited
  children from being taken for the command's.
- That the command keeps its status in a session of its own, and that the limit holds when it
  signals its own group. All 64 signals are tried. The process that founds that group is gone before
  the first look.
- That the first save leaves the report file empty, and that a report on standard output or error
  comes after all that's in its file.
- That the same signals go out with `--preserve-status` as without. The code that sends them is
  never given the option.
- Parsing the ladder, passing the command its arguments, and the report's contents and wording.

The tests run generated families on a simulated kernel, which has trees of descendants, sessions,
daemons, zombies, unknown statuses, hidden and renamed processes and reused pids. Their ladders
repeat signals, they linger and spare, and the wrapper is interrupted. Scripts run the built program
on real families: pipelines, stopped jobs, daemons, a thousand sessions, a fork storm, traced
processes, a large one that's slow to exit, and one that keeps changing its pid, with and without a
spared one beside it. They also stall each kind of output, and kill the wrapper at each stage.

The start time is checked on every signal, by the runtime, which holds a pidfd for that from Linux
5.3. Processes of another user, hidden ones and a command line that hangs as it's read are only
simulated, and running as a container's process 1 is untested.

## What it can't do
- It can't stop a process that it may not signal, as under sudo. That's reported as a survivor.
- A child that's forked just as a step goes out can miss that step if its parent isn't held, as
  when that's alone, and waits for the next.
- A process that's stuck in the kernel, as on a dead NFS mount, may need KILL once it's been held.
- It doesn't follow work that's handed to a service, such as Docker's daemon.
- The wrapper starts a supervisor, so that the limit holds whatever signal is sent to the wrapper,
  or to its process group. But the command runs on if the supervisor gets a signal that it
  can't catch, such as KILL or ABRT, and STOP, TTIN and TTOU suspend it and the limit with it. With
  `--foreground` or `stty tostop`, a signal to the group does reach the supervisor. So does
  one from a command that has gone out of its way to join that process's group.
