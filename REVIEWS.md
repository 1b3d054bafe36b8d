# Reviews

## 2027-01-06, at 6bf4124
I ran the built program on Linux, with four cores, and found three bugs.

### Bugs, worst first
**1. A process that asks to be traced gets past the limit, or hangs the wrapper.** Programs do this
to check for a debugger. Here `traced.py` calls `ptrace(PTRACE_TRACEME)`:

    import ctypes, time; ctypes.CDLL(None).ptrace(0, 0, 0, 0); time.sleep(9); print("escaped")

- `escalate -l TERM:1s,KILL 1s sh -c 'python3 traced.py &'` should end the leftover by KILL at the
  latest (rule 6), and report the step that really ended it (SPEC.md). The report said that python3
  "was killed by step 1 (TERM)", but it was alive. It never got KILL, and printed `escaped` after
  the wrapper had exited with 0. The only hint was a warning that something "couldn't be found in
  /proc".
- `escalate 1s python3 traced.py` should give 124 and a report within about 11 s (rule 3). The
  command stopped at TERM and never got KILL, and there was no report after 25 s. With the same
  command in C, the wrapper ignored TERM, and its second process was still using a whole core 12
  minutes later, long after I had killed the command.

**2. A stopped job in another session dies before it's woken, and can't clean up.** `worker.sh` is:

    trap 'echo cleaned; exit 0' TERM
    kill -STOP $$
    sleep 5

Run it beside some other jobs:

    escalate 300ms setsid bash -c \
      'set -m; sh worker.sh & for i in $(seq 20); do sleep 30 & done; sleep 30; :'

It should print `cleaned`, as SPEC.md has the wrapper wake stopped processes "so they can clean up".
It did in 0 of 40 runs, against 40 of 40 without `setsid`. The worker "was killed by HUP", which
isn't in the ladder, 3 ms into its 10 s of grace, and the timeline shows no waking. The rule that
accepts Linux's own HUP is only about spared processes.

It depends on timing. With 4 jobs in place of 20, the cleanup was lost in 3 of 40 runs, and in 38 of
40 with two cores busy. It's also lost now and then with `timeout 60 sh worker.sh &` and no
`set -m`. If the worker starts after 100 other jobs, it dies of HUP before it even gets TERM, and
the report calls that `natural` (5 of 5 runs), though it would have lived but for the ladder.

**3. Ctrl-Z just as the wrapper starts can hang it for good.** Start `escalate 30ms sleep 2` in a
process group of its own, and send it TSTP after a random 0 to 4 ms. NOTES.md says that Ctrl-Z is
ignored, so it should give 124. In 24 and 67 of two sets of 250 runs, the second process was left
stopped, and the first waited for it without being stopped itself. The command never started. CONT,
INT and TERM to the job did nothing, so Ctrl-C wouldn't get the prompt back.

### For the owner to decide
I saw each of these. All but the first two follow from what README.md or NOTES.md says.
- **A report that blocks has no time limit.** `escalate 300ms sh -c 'yes >&2'`, with standard error
  on a pipe that nobody reads, doesn't return, and ignores TERM and INT. It's the same with `-r` on
  a named pipe that has no reader, and there the second process stays even after KILL to the first.
- **A CPU limit that's meant for the build can lift the time limit.** Under `ulimit -t 1`, watching
  800 sleeping processes used up the second process's own allowance, and Linux killed it. The
  command ran past its deadline of 25 s. Should a long build under a larger allowance be safe?
- **`--spare` can match every subshell of the build,** as they carry the script's arguments. With
  `--spare cache 1s sh build.sh cache`, a stray `(sleep 3; echo escaped) &` was left running. So was
  a leftover inner `escalate --spare NAME …`, with all its family, under an outer `--spare NAME`.
- **A daemon's worker is stopped if it's orphaned before the command ends,** even if it had been
  seen below the daemon for half a second. README.md's "orphaned before it's seen" suggests
  otherwise.
- **`--preserve-status` gives 124 for an overdue command that exits with 0,** where the ticket asks
  for its own code. This is the open question in NOTES.md.
- **`-r` destroys a log that only the command or a `tee` writes,** with no warning, as in
  `escalate -r log 2s sh -c 'echo results >> log'`.
- **The command can lift the limit,** by `kill -9 $PPID`, or by `kill -9 0` with `--foreground`.
- **A command that forks fast has children that get no grace.** In a tight loop, 521 of 3,617
  processes were only ended by KILL, though TERM would have ended any of them.
- **A spared process that holds the caller's pipe** keeps the caller waiting past the deadline.

### What else I tried, and found nothing in
- `--preserve-status` with many signals, a stopped command, a survivor, a lost report, and 400
  commands that ended within 5 ms of the deadline.
- Tiny, huge and malformed times and ladders, 150,000 arguments, bytes that aren't UTF-8, and
  control characters in a process's name.
- Ignored and blocked signals, closed streams, 300 inherited descriptors, and low limits on files,
  stack and address space.
- TERM, INT and HUP in the first 4 ms (250 runs each), a run of 150 s, one wrapper inside another,
  and removing the wrapper's file or folder.
- Reports through links, to descriptors, and of 300 KB to slow, non-blocking pipes and sockets.
- `--linger` and `--spare` with 6,000 stubborn leftovers (4.9 s in all), and a match in a process's
  100,000th argument.

## 2027-01-07, at f4c144e
I ran the built program on Linux, with four cores, and looked where the review above didn't. I found
three more bugs. The code is as it was then, and I didn't try that review's three again.

### Bugs, worst first
**4. The ladder can make a pipeline finish with half its data, and the report calls that natural.**
`backup.sh` only replaces `saved` once it has read all of its input:

    for i in $(seq 200); do sh -c 'sleep 30; :' & done
    (echo half; exec sleep 30) | sh -c '(cat > new && mv new saved); :'

Run `echo whole > saved; escalate 1s sh backup.sh`. Every process is there long before the deadline,
and none catches TERM. So step 1 should end them all, leave `saved` as it was, and report `cat` as
`forced`. Under timeout(1), `saved` was intact in 30 of 30 runs.

Under `escalate` it held `half` in 30 of 30, so the good copy was lost. `cat` saw the end of its
input when TERM killed the writer, and `mv` ran after step 1 had begun. In the report that I read,
`cat` was `natural`, which NOTES.md keeps for an end that no signal from the ladder had a part in,
and `mv` wasn't listed. The exit code was 124. With `-l KILL`, the file was lost in 22 of 30 runs.

It depends on timing, but doesn't need a large family. With `sh -c 'gzip > dump.gz; :'` as the
reader and a deadline of 300 ms, half the data was left in an archive that passes `gzip -t`:

| Other jobs | Machine | `escalate` | timeout(1) |
|-|-|-|-|
| 32 | Idle | 42 of 50 runs | 0 of 50 |
| 8 | Idle | 34 of 50 | Not tried |
| None | Idle | 0 of 50 | Not tried |
| None | All four cores busy | 31 of 50 | 0 of 50 |

**5. A killed run's report can replace the next run's, and turn a timeout into a success.** This is
a job that's killed and then retried:

    escalate -r rep 60s sh -c 'trap "" TERM; sleep 30 &' &
    sleep 0.3; kill -9 $!; wait $!
    escalate -r rep 300ms sleep 5
    sleep 11; head -1 rep

The first wrapper has been waited for before the second starts. So `rep` should hold the second
run's report or nothing (rule 11), and that report is `forced`, with an exit code of 124. It did at
first, but 11 s later it said `natural: the command exited with 0`, with no warning. That was the
first run's report, and the second's was gone. The reverse happens too: a successful retry was left
with `forced: the command was killed by step 2 (KILL)` in 4 of 4 runs.

**6. A command that crashes in time is reported as a timeout, if it's still dumping core.**
`crash.py` aborts after 5 s:

    import os, time
    began = time.time(); data = b"x" * (2 << 30)
    time.sleep(5 - (time.time() - began)); os.abort()

Run `ulimit -c unlimited; escalate 5500ms python3 crash.py`. It should give 134 and `natural`, as it
does under `ulimit -c 0`. The command crashed before the deadline, and NOTES.md calls a process
natural if no signal had a part in its end, even one that's "still being cleared away" when a step
comes. In 3 of 3 runs it gave 124 and `forced: the command was killed by ABRT after step 1 (TERM)`.
So a script that retries timeouts would retry a crash. The window is as long as the dump, which was
about 2 s here for 2 GB. A C program that died of SEGV was reported in the same way.

### For the owner to decide
I saw each of these.
- **A debugger that's attached from outside hides the command's end.** With `gdb -p` waiting at its
  prompt, KILL ended the command, but the wrapper waited 5 s more and then warned that "something
  outlasted the ladder", though nothing had. `--preserve-status` gave 124 and not 137.
- **With `--foreground`, Ctrl-C cuts short the command's own cleanup.** The command gets INT from
  the terminal and TERM from the ladder at once, so `trap 'sleep .3; echo cleaned' INT` never
  printed. This follows from NOTES.md.
- **With `--foreground`, a grace period runs on under Ctrl-Z,** though the command is suspended. One
  that needed 1 s of its 2 s to clean up got KILL as soon as `fg` resumed it.
- **`--spare` silently misses a long name.** `--spare build-cache-daemon` didn't spare
  `./build-cache-daemon`, since the kernel keeps 15 bytes of a name. NOTES.md says so, but README.md
  and `--help` don't.
- **A caller that ignores TERM passes that on to the command,** so the default ladder's first step
  does nothing to it. timeout(1) doesn't pass it on.
- **`-r /dev/fd/3` only works while that file is empty.** With `3>>log`, a second run fails with 125
  and "access is denied". Nothing is lost.
- **A leftover that keeps making orphans costs the wrapper a whole core,** against 30% when the
  command itself makes them. It still answered TERM within 10 ms.

### What else I tried, and found nothing in
- The command's limits, descriptors and variables against timeout(1)'s, odd variable names, make's
  jobserver, and a PATH with relative, empty and unusable entries.
- The command's arguments that look like options, `--` in each place, and ladders of real-time
  signals, WINCH, CHLD and CONT.
- A real terminal: reading it, `stty`, Ctrl-Z and then `fg` or `kill %1`, and a hangup with and
  without `nohup`. QUIT to the wrapper leaves no core of its own over the command's.
- A leftover that gets the finished command's pid, with and without a session of its own.
- Stopping and sparing a process whose main thread has exited, 5,000 threads, a chain of 600
  sessions, `make -j`, and `strace -f` or `gdb` as the command.
- Report names of 255 bytes or that aren't UTF-8, a private file's mode, `ulimit -f 0`, and 40
  wrappers that share one report file, which stayed valid JSON.
