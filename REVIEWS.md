# Reviews

## 2027-01-06, at 6bf4124
I ran the built program on Linux, with four cores, and found three bugs.

### Bugs, worst first
**1. A process that asks to be traced gets past the limit, or hangs the wrapper.** Programs do this
to check for a debugger. Here `traced.py` calls `ptrace(PTRACE_TRACEME)`:

    import ctypes, time; ctypes.CDLL(None).ptrace(0, 0, 0, 0); time.sleep(9); print("escaped")

- `escalate -l TERM:1s,KILL 1s sh -c 'python3 traced.py &'` should end the leftover by KILL at the
  latest (rule 6), and report the step that really ended it (SPEC.md). The report said that python3
  "was killed by step 1 (TERM)", but it was alive. It never got KILL, and printed `escaped` after
  the wrapper had exited with 0. The only hint was a warning that something "couldn't be found in
  /proc".
- `escalate 1s python3 traced.py` should give 124 and a report within about 11 s (rule 3). The
  command stopped at TERM and never got KILL, and there was no report after 25 s. With the same
  command in C, the wrapper ignored TERM, and its second process was still using a whole core 12
  minutes later, long after I had killed the command.

**2. A stopped job in another session dies before it's woken, and can't clean up.** `worker.sh` is:

    trap 'echo cleaned; exit 0' TERM
    kill -STOP $$
    sleep 5

Run it beside some other jobs:

    escalate 300ms setsid bash -c \
      'set -m; sh worker.sh & for i in $(seq 20); do sleep 30 & done; sleep 30; :'

It should print `cleaned`, as SPEC.md has the wrapper wake stopped processes "so they can clean up".
It did in 0 of 40 runs, against 40 of 40 without `setsid`. The worker "was killed by HUP", which
isn't in the ladder, 3 ms into its 10 s of grace, and the timeline shows no waking. The rule that
accepts Linux's own HUP is only about spared processes.

It depends on timing. With 4 jobs in place of 20, the cleanup was lost in 3 of 40 runs, and in 38 of
40 with two cores busy. It's also lost now and then with `timeout 60 sh worker.sh &` and no
`set -m`. If the worker starts after 100 other jobs, it dies of HUP before it even gets TERM, and
the report calls that `natural` (5 of 5 runs), though it would have lived but for the ladder.

**3. Ctrl-Z just as the wrapper starts can hang it for good.** Start `escalate 30ms sleep 2` in a
process group of its own, and send it TSTP after a random 0 to 4 ms. NOTES.md says that Ctrl-Z is
ignored, so it should give 124. In 24 and 67 of two sets of 250 runs, the second process was left
stopped, and the first waited for it without being stopped itself. The command never started. CONT,
INT and TERM to the job did nothing, so Ctrl-C wouldn't get the prompt back.

### For the owner to decide
I saw each of these. All but the first two follow from what README.md or NOTES.md says.
- **A report that blocks has no time limit.** `escalate 300ms sh -c 'yes >&2'`, with standard error
  on a pipe that nobody reads, doesn't return, and ignores TERM and INT. It's the same with `-r` on
  a named pipe that has no reader, and there the second process stays even after KILL to the first.
- **A CPU limit that's meant for the build can lift the time limit.** Under `ulimit -t 1`, watching
  800 sleeping processes used up the second process's own allowance, and Linux killed it. The
  command ran past its deadline of 25 s. Should a long build under a larger allowance be safe?
- **`--spare` can match every subshell of the build,** as they carry the script's arguments. With
  `--spare cache 1s sh build.sh cache`, a stray `(sleep 3; echo escaped) &` was left running. So was
  a leftover inner `escalate --spare NAME …`, with all its family, under an outer `--spare NAME`.
- **A daemon's worker is stopped if it's orphaned before the command ends,** even if it had been
  seen below the daemon for half a second. README.md's "orphaned before it's seen" suggests
  otherwise.
- **`--preserve-status` gives 124 for an overdue command that exits with 0,** where the ticket asks
  for its own code. This is the open question in NOTES.md.
- **`-r` destroys a log that only the command or a `tee` writes,** with no warning, as in
  `escalate -r log 2s sh -c 'echo results >> log'`.
- **The command can lift the limit,** by `kill -9 $PPID`, or by `kill -9 0` with `--foreground`.
- **A command that forks fast has children that get no grace.** In a tight loop, 521 of 3,617
  processes were only ended by KILL, though TERM would have ended any of them.
- **A spared process that holds the caller's pipe** keeps the caller waiting past the deadline.

### What else I tried, and found nothing in
- `--preserve-status` with many signals, a stopped command, a survivor, a lost report, and 400
  commands that ended within 5 ms of the deadline.
- Tiny, huge and malformed times and ladders, 150,000 arguments, bytes that aren't UTF-8, and
  control characters in a process's name.
- Ignored and blocked signals, closed streams, 300 inherited descriptors, and low limits on files,
  stack and address space.
- TERM, INT and HUP in the first 4 ms (250 runs each), a run of 150 s, one wrapper inside another,
  and removing the wrapper's file or folder.
- Reports through links, to descriptors, and of 300 KB to slow, non-blocking pipes and sockets.
- `--linger` and `--spare` with 6,000 stubborn leftovers (4.9 s in all), and a match in a process's
  100,000th argument.
