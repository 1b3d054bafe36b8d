# escalate

A time limit for Linux commands. When a command is overdue, `escalate` sends it and all of its
descendants a ladder of signals, each with a grace period, and reports which step ended each one.
That includes processes that left the group, lost their parent or were stopped.

Build it with `stet release -o out/escalate`, and run it like this:

    $ out/escalate --ladder INT:1s,TERM:1s,KILL 1s \
        sh -c 'setsid sleep 60 & (trap "" INT TERM; exec sleep 61) & sleep 62'
    escalate: forced: the command was killed by step 1 (INT)
    timeline:
      0.000s  started sh[838]
      0.103s  sleep[839] left the process group
      1.000s  the deadline passed
      1.004s  step 1: INT, with 1s of grace
      1.004s  sent INT to sh[838]
      ...
      3.010s  step 3: KILL
      3.010s  sent KILL to sleep[840]
      3.011s  sleep[840] was killed by KILL
      3.011s  finished
    processes:
      838  sh     forced  was killed by step 1 (INT)
      839  sleep  forced  was killed by step 2 (TERM)
      840  sleep  forced  was killed by step 3 (KILL)
      841  sleep  forced  ended after step 1 (INT)

The usage is `escalate [options] DEADLINE COMMAND [ARGUMENT...]`. Times are written like `250ms`,
`90s` or `1h30m`.

| Option | What it does |
|-|-|
| `-l`, `--ladder STEPS` | `SIGNAL:GRACE` steps, with commas between. The default is `TERM:10s,KILL` |
| `-r`, `--report FILE` | Writes the report there, and not to standard error |
| `--json` | Writes the report as JSON, with `exit_code`, `steps`, `processes` and a `timeline` in seconds |
| `-q`, `--quiet` | Prints no report to standard error if nothing had to be signaled |
| `-f`, `--foreground` | Keeps the command in the caller's process group, so that it can read the terminal |

| Exit code | When |
|-|-|
| The command's own, or 128 + its signal | It ended by itself, even if its leftovers had to be stopped |
| 124 | It was still there when the ladder started, at the deadline |
| 128 + the signal | The wrapper got TERM, INT or the like, and so started the ladder early |
| 125 | The wrapper was used wrongly, or failed |
| 126, 127 | The command can't be run, or wasn't found |

Each process is `natural`, `forced` or `survived`. "Killed by step 2" means that its status shows
that it died of that step's signal. "After step 2" means that this was the last step to reach it,
and that it then exited, died of something else, or had its status collected by its own parent.

## What's proved
These hold for any answers that the kernel gives.
- No step is taken before the deadline, unless the wrapper was told to stop.
- The steps are taken in order, and none is skipped. A step sends only its own signal and CONT, and
  tries its signal on every process that's known to remain.
- While a known process remains, or the kernel says that the wrapper has a child, a step lasts for
  its whole grace period, counted from after it went out. The run doesn't end before the last step.
- A command that no signal was sent to keeps the status that was recorded for it. The run's exit
  code is 0 only if the command exited with 0, and no signal that it could act on had been sent.
- The ladder's signals go out by pid and start time together, never by a bare pid. A process whose
  pid is seen with another start time counts as ended, and is sent no more steps.
- A process's end is put down to a step only if that step's signal is recorded as having reached
  it, and a signal is recorded only if the kernel delivered it.

## What's only tested
Finding the descendants, telling them from strangers, waking stopped ones, collecting statuses,
parsing the ladder, wording the report and passing the exit code out of `main` are only tested. The
tests run generated families on a simulated kernel that reuses pids, and the built program on real
ones: daemons, a thousand sessions, a fork storm and a process that keeps changing its pid.

The start time is checked on every signal, by the runtime, which holds a pidfd for that from Linux
5.3. Processes of another user are only simulated, and running as a container's process 1, or with a
`hidepid` /proc, is untested.

## What it can't do
- It can't stop a process that it may not signal, as under sudo. That's reported as a survivor.
- It doesn't follow work that's handed to a service, such as Docker's daemon.
- The wrapper is two processes, so that the limit holds whatever signal is sent to the one that you
  started. But the command runs on if the second gets a signal that it can't catch, as from a KILL
  to the wrapper's whole process group. Those that end it are KILL, ABRT, ILL, TRAP, BUS, FPE, SEGV,
  SYS, STKFLT, 32 and 33. STOP, TTIN and TTOU suspend it, and the limit with it.
