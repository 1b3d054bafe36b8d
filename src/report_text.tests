import ./simulated { Kernel, Plan }
import ./supervise { Leftovers }

fn report_on(plans: [Plan], steps: Str) -> Text {
  var kernel = Kernel.new(plans)
  render(Report.of(kernel.supervise(1s, steps)))
}

test "a natural exit" {
  expect report_on([Plan { exits_at: 500ms, code: 3 }, Plan { exits_at: 200ms }], "KILL") == """
    escalate: natural: the command exited with 3
    timeline:
      0.000s  started sh[20]
      0.505s  sh[20] exited with 3
      0.506s  finished
    processes:
      20  sh  natural  exited with 3
      and 1 more that ended naturally

    """
}

test "each process is listed with the step that ended it" {
  plans = [
    Plan { name: "make" },
    Plan { name: "db", stops_at: 0s, reaction: :cleans_up(100ms), code: 1 },
    Plan { name: "daemon", reaction: :ignores, leaves_group: true },
    Plan { name: "rm", parent: 2, is_daemon: true, born_at: 1.2s, exits_at: 1.4s },
  ]
  expect report_on(plans, "TERM:1s,KILL") == """
    escalate: forced: the command was killed by step 1 (TERM)
    timeline:
      0.000s  started make[20]
      0.000s  daemon[22] left the process group
      1.000s  the deadline passed
      1.001s  step 1: TERM, with 1s of grace
      1.002s  sent TERM to make[20]
      1.002s  sent TERM to db[21]
      1.002s  sent TERM to daemon[22]
      1.003s  woke db[21], which was stopped
      1.003s  make[20] was killed by TERM
      1.113s  db[21] exited with 1
      1.201s  rm[23] left the process group
      1.410s  rm[23] exited with 0
      2.004s  step 2: KILL
      2.005s  sent KILL to daemon[22]
      2.005s  daemon[22] was killed by KILL
      2.006s  finished
    processes:
      20  make    forced   was killed by step 1 (TERM)
      21  db      forced   exited with 1 after step 1 (TERM)
      22  daemon  forced   was killed by step 2 (KILL)
      23  rm      natural  exited with 0

    """
}

test "a survivor is a warning, and its name can't control the terminal" {
  expect report_on([Plan { name: "a\nb", reaction: :is_protected }], "TERM:1s") == """
    escalate: survived: the command is still running, and couldn't be signaled
    timeline:
      0.000s  started a�b[20]
      1.000s  the deadline passed
      1.001s  step 1: TERM, with 1s of grace
      1.001s  couldn't send TERM to a�b[20]
      2.002s  finished
    processes:
      20  a�b  survived  is still running, and couldn't be signaled
    warning: 1 process outlasted the ladder

    """
}

test "a survivor that can't be seen is a warning too" {
  expect report_on([Plan {}, Plan { hidden_from: 0s }], "KILL")
    .ends_with("warning: something outlasted the ladder, but couldn't be found in /proc\n")
}

test "a spared process is no survivor, and one that ends is natural" {
  var kernel = Kernel.new([
    Plan { exits_at: 500ms },
    Plan { name: "agent" },
    Plan { name: "job", parent: 1, exits_at: 700ms },
    Plan { name: "stray", reaction: :cleans_up(500ms) },
  ])
  leftovers = Leftovers { linger: 0s, names_to_spare: ["agent"] }
  expect render(Report.of(kernel.supervise(1m, "TERM:1s", leftovers))) == """
    escalate: natural: the command exited with 0
    timeline:
      0.000s  started sh[20]
      0.505s  sh[20] exited with 0
      0.505s  spared agent[21]
      0.505s  spared job[22]
      0.507s  the leftovers' time ran out
      0.507s  step 1: TERM, with 1s of grace
      0.507s  sent TERM to stray[23]
      0.705s  job[22] ended
      1.013s  stray[23] exited with 0
      1.014s  finished
    processes:
      20  sh     natural  exited with 0
      21  agent  spared   was left running
      23  stray  forced   exited with 0 after step 1 (TERM)
      22  job    natural  ended

    """
}
