# escalate

`escalate` puts a time limit on a Linux command, such as a build or a test run. When the command is
overdue, it and all of its descendants get a *ladder* of signals. Each step of the ladder has a
grace period in which to clean up, and a report then says which step ended each process. The ladder
also reaches processes that have left the process group, lost their parent or been stopped.

## Running a command with a limit
Build the program with `stet release -o out/escalate`. The command below has one second, and starts
a daemon that ignores TERM. So both processes get TERM, and two seconds later the daemon gets KILL.
Your times and pids will differ.

    $ out/escalate --ladder TERM:2s,KILL 1s \
        sh -c '(trap "" TERM; exec setsid sleep 60) & exec sleep 60'
    escalate: forced: the command was killed by step 1 (TERM)
    timeline:
      0.000s  started sleep[5421]
      0.102s  sleep[5422] left the process group
      1.000s  the deadline passed
      1.004s  step 1: TERM, with 2s of grace
      1.006s  sent TERM to sleep[5421]
      1.006s  sent TERM to sleep[5422]
      1.007s  sleep[5421] was killed by TERM
      3.008s  step 2: KILL
      3.010s  sent KILL to sleep[5422]
      3.011s  sleep[5422] was killed by KILL
      3.011s  finished
    processes:
      5421  sleep  forced  was killed by step 1 (TERM)
      5422  sleep  forced  was killed by step 2 (KILL)
    $ echo $?
    124

The usage is `escalate [options] DEADLINE COMMAND [ARGUMENT...]`. Times are written like `250ms`,
`90s` or `1h30m`.

| Option | What it does |
|-|-|
| `-l`, `--ladder STEPS` | Sets the steps, each as `SIGNAL:GRACE`, with commas between. The default is `TERM:10s,KILL` |
| `--linger TIME` | Once the command has ended, starts the ladder for what it left behind after this long, unless the deadline comes first. `0s` is allowed |
| `--spare NAME` | Once the command has ended, leaves running each process that has exactly this name or argument, and its descendants. It can be repeated |
| `--preserve-status` | Exits with an overdue command's own status in place of 124, unless that's 0 |
| `-r`, `--report FILE` | Writes the report there, and not to standard error. The file is emptied before the command starts. But if standard output or error goes to it, the report is added to that stream |
| `--json` | Writes the report as JSON, with `exit_code`, `steps`, `processes` and a `timeline` in seconds |
| `-q`, `--quiet` | Prints no report to standard error if nothing had to be signaled |
| `-f`, `--foreground` | Keeps the command in the caller's process group, so that it can read the terminal |

The program runs as two processes. The *wrapper* is the one that you start. It starts the
*supervisor*, which `ps` shows as `escalate: supervisor`, and which runs the command and keeps the
limit even if the wrapper is killed. The command and its descendants are the *family*.

## Reading the result
| Exit code | When |
|-|-|
| The command's own, or 128 + its signal | It ended by itself, even if its leftovers had to be stopped |
| 124 | It was still there when the ladder started, at the deadline |
| The command's own, or 128 + its signal, in place of 124 | With `--preserve-status`, so death by TERM gives 143, and by KILL 137. It stays 124 if the command outlasted the ladder, or exited with 0 |
| 128 + the signal | The wrapper was told to stop by TERM, INT or the like, and so the ladder started early |
| 125 | The program was used wrongly or failed, the report file can't be written at the start, or the command succeeded but the report was lost |
| 126, 127 | The command can't be run, or wasn't found |

A command that had to be stopped never looks like a success, even with `--preserve-status`. So a
test runner that catches TERM should say how far it got with a code other than 0. The report still
calls it `forced`, and its `exit_code` in JSON is the preserved one.

The report calls each process `natural`, `forced`, `spared` or `survived`. "Killed by step 2" means
that it died of that step's signal. "After step 2" means that this was the last step to reach it,
and that it then exited, died of something else, or had its status collected by its own parent.

## Leaving a daemon running
The deadline is for the whole family, so what a command leaves behind may run until then. This build
is over at once, but it leaves a stray `sleep`, and an agent that the next build wants.

    $ out/escalate --spare ssh-agent --linger 2s 10m sh -c 'ssh-agent > agent.env; sleep 60 &'

The agent is left running, the `sleep` gets the ladder after two seconds, and the exit code is 0.
Without the two options, the agent would be waited for, and stopped after ten minutes. In JSON, the
two events are `spared` and `linger`.

A name only counts between the command's end and the start of the ladder. So if the command is
overdue nobody is spared, since the daemon may be what hung. Gradle's daemon is just `java` by name,
so spare it by an argument, with `--spare org.gradle.launcher.daemon.bootstrap.GradleDaemon`.

## Pipelines, readers and retries
As each step goes out, the family is *held* still for a moment with STOP. So a pipeline's reader has
had the signal before it can see its writer end, and a stopped job is woken before its shell dies.

Once the deadline has passed, or the wrapper has been told to stop, the program gives up on any
output that has taken nothing for 5 s, such as a full pipe or a named pipe with no reader. That goes
for its own error messages too. The report then counts as lost, so 0 becomes 125 and other codes
stand.

It's safe to kill a run and retry it with the same `-r`. Once the wrapper is dead, the ladder still
runs, but the report goes to standard error, and a file that's only for the report is left alone.

## Limits
**Stopping the family**
- A process that you may not signal, as under sudo, can't be stopped, and is reported as a survivor.
- Work that's handed to a service, such as Docker's daemon, isn't followed.
- A child that's forked just as a step goes out can miss that step if its parent isn't held, as when
  that's alone. It then waits for the next step.
- A process that's stuck in the kernel, as on a dead NFS mount or in `vfork`, may need KILL. Once it
  has been held, it only dies of another signal when its wait is over.
- If the caller ignores TERM, that's passed on to the command.
- As under timeout(1), the command doesn't lead its process group. It can signal that group with
  `kill 0`, but not with `kill -- -$$`.

**Keeping the limit**
- The command runs on with no limit or report if the supervisor dies of a signal that it can't
  catch, such as KILL or ABRT. `pkill -9 -f escalate` does that, and so can `ulimit -t`.
- STOP, TTIN and TTOU suspend the supervisor, and the limit with it.
- A signal to the wrapper's process group reaches the supervisor too under `-f` or `stty tostop`. So
  does a command's signal to its own group, under `-f` or if it has joined the supervisor's group.
- Ctrl-Z in the wrapper's first few milliseconds can hang it.
- With `-f`, Ctrl-C can cut the command's own cleanup short, and a grace period runs on under
  Ctrl-Z.

**The command's status**
- A command that crashed in time, but is still dumping core at the deadline, counts as overdue.
- A debugger that's attached from outside hides the command's status.

**Sparing**
- `--spare` sees only 15 bytes of a name. It also matches subshells that carry a script's arguments.
- A daemon's worker that's orphaned before the command ends isn't spared with the daemon, even if it
  had been seen. Nor is one that's orphaned later, before it's seen. Either can still match itself.
- With `--linger 0s`, a daemon that hasn't yet taken its name isn't spared.
- A leftover whose arguments can't be read can only match by its name. A read that hangs is given up
  after 1 s, and each one can make the ladder that much later.
- A spared process that holds the caller's pipe keeps it open, so `escalate … | tee log` goes on
  waiting. Send the daemon's output elsewhere.
- If a spared process is stopped when the run ends, and has no session of its own, Linux itself
  sends HUP and CONT to its process group, which usually ends it.

**The report**
- `-r /dev/fd/3` needs that file to be empty.
- A report file that another process has locked with `lockf` is refused after 5 s.
- `-r` replaces a log that only the command or a `tee` has opened.
- A reader that takes less than 4 KB from a full pipe in 5 s counts as stalled. A socket may need
  more.

## What's proved
The proofs cover what the program does with Linux's answers, whatever those are. They don't show
that an answer is true or comes in time. So it isn't proved that every process is really stopped, or
that a run ends.

- **The ladder isn't early.** It doesn't start before the deadline, unless the wrapper was told to
  stop, or the command has ended and its `--linger` time is over.
- **The program doesn't oversleep.** It never asks to sleep past the time when the ladder or its
  next step is due.
- **The steps come in order.** None is skipped, and each sends only its own signal, STOP and CONT.
- **No grace period is cut short,** and nor is the ladder, while a process that isn't spared is
  known to remain.
- **No descendant is overlooked once it shows.** When a look at /proc shows one of the family and
  its child, the child is followed too, in any group. A step is tried on each one that remains and
  hasn't been signaled yet.
- **Stopped processes are woken.** In every step but KILL, CONT is tried on each that was seen to be
  stopped and isn't spared. It's also tried on each that a step has held.
- **The ladder never signals a stranger.** It only goes to the command, its descendants, and those
  that joined its own process group, with theirs. Each is named by its pid and its start time.
- **Nobody is spared by mistake.** A process is only spared if it matched after the command's end
  and before the ladder, or descends from one that did. From then on it's sent nothing.
- **The exit code follows the command's record.** A command that no step touched keeps the status
  that Linux gave for it. One that's recorded as having had to be stopped never gives 0, and nor
  does a run whose report couldn't be written.
- **A signal is only blamed for a process's end** if Linux accepted it for that process.
- **The report file is checked before it's replaced.** It's first found not to be where standard
  output or error goes. At the end of a run, the wrapper is also first found to be alive.

## What's only tested
Take anything that isn't listed above to be only tested. These parts matter most:
- Reading /proc is only tested. That includes a process's name and arguments, and whether it's
  stopped or has exited.
- It's only tested that a process that outlasts one step gets the later ones, including KILL.
- It's only tested that the hold protects pipelines and stopped jobs.
- It's only tested that the clock starts with the command, and that the limit holds whatever signal
  the wrapper gets or the command sends to its group.
- Giving up on a stalled reader is only tested as a whole. So are emptying the report file, keeping
  a retry's report, and adding a report to the end of a log.
- Parsing the ladder, passing the command its arguments, and the report's contents are only tested.
  That includes which step the report names.

The tests in src/ check the rules on generated families in a simulated kernel. The scripts in test/
run the built program on real ones, such as pipelines, stopped jobs, daemons, traced processes, a
fork storm and a thousand sessions. Another user's processes, those that /proc hides and a command
line that hangs as it's read are only simulated. Running as a container's process 1 is untested. The
runtime checks the start time on every signal, and holds a pidfd for that from Linux 5.3.

Run the proofs with `stet prove`, and the tests with `stet test --scripts`. NOTES.md has the rules
that a change has to keep.
