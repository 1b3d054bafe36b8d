// Examples of single runs. rules.tests checks every rule on generated ones.
import unix { SignalKind }
import ./member { Fate }
import ./outcome { Cause }
import ./simulated { Kernel, Plan, moment }
import ./worlds { sparing }

fn fates(outcome: Outcome) -> List<Fate> { outcome.family.members.map(member => member.fate()) }

fn Kernel.signals(self) -> List<(Int, SignalKind)> {
  @delivered.filter(call => not call.is_for_hold).map(call => (call.pid, call.kind))
}

test "a command that finishes in time is left alone" {
  var kernel = Kernel.new([Plan { exits_at: 1s, code: 3 }])
  outcome = kernel.supervise(1m, "TERM:1s,KILL")
  expect outcome.family.command().own_status() == :exited(3)
  expect outcome.steps == [] and kernel.signals() == [] and outcome.ended_at < 1.2s
}

test "the ladder is climbed only for those that remain" {
  var kernel = Kernel.new([
    Plan {},
    Plan { reaction: :cleans_up(1.5s) },
    Plan { reaction: :ignores, leaves_group: true },
  ])
  outcome = kernel.supervise(1s, "INT:1s,TERM:1s,KILL")
  expect fates(outcome) == [:killed_by(1), :ended_after(2), :killed_by(3)]
  expect kernel.signals()
    == [(22, :int), (21, :int), (20, :int), (22, :term), (21, :term), (22, :kill)]
}

test "a grandchild in a group of its own is followed after its parent has gone" {
  var kernel = Kernel.new([
    Plan {},
    Plan { exits_at: 500ms },
    Plan { parent: 1, leaves_group: true },
    Plan { parent: 2, born_at: 700ms, reaction: :ignores },
  ])
  expect fates(kernel.supervise(1s, "TERM:1s,KILL"))
    == [:killed_by(1), :killed_by(1), :killed_by(2)]
  expect kernel.signals() == [(23, :term), (22, :term), (20, :term), (23, :kill)]
}

test "a child's status is unknown if its own parent reaps it, and known if it's left a zombie" {
  reaps_children = each(true, false)
  var kernel = Kernel.new([Plan { reaction: :ignores, reaps_children }, Plan {}])
  expect fates(kernel.supervise(1s, "TERM:1s,KILL"))
    == [Fate.killed_by(2), if reaps_children { :ended_after(1) } else { :killed_by(1) }]
  expect kernel.signals() == [(21, :term), (20, :term), (20, :kill)]
}

test "a grace period ends as soon as nobody remains" {
  var kernel = Kernel.new([Plan { reaction: :cleans_up(1s) }])
  outcome = kernel.supervise(1s, "TERM:1h,KILL")
  expect outcome.steps.size == 1 and outcome.ended_at < 2.1s
}

test "a command that exits between the last look and the first signal keeps its status" {
  var kernel = Kernel.new([Plan { exits_at: 1s + 500us, code: 3 }])
  outcome = kernel.supervise(1s, "TERM:1s,KILL")
  expect outcome.steps.size == 1 and outcome.family.command().own_status() == :exited(3)
}

test "what a command leaves behind has until the deadline" {
  var kernel = Kernel.new([Plan { exits_at: 1s }, Plan { exits_at: 2s }, Plan {}])
  outcome = kernel.supervise(3s, "TERM:1s")
  expect fates(outcome) == [:natural, :natural, :killed_by(1)]
}

test "a helper that's born during a grace period is left alone until the next step" {
  var kernel = Kernel.new([Plan { reaction: :ignores }, Plan { born_at: 1.5s, is_daemon: true }])
  expect fates(kernel.supervise(1s, "INT:1s,TERM:1s")) == [:survived, :killed_by(2)]
}

test "KILL goes to newcomers, and a process that can't be signaled survives" {
  var kernel = Kernel.new([Plan { reaction: :is_protected }, Plan { born_at: 2s, is_daemon: true }])
  outcome = kernel.supervise(1s, "KILL")
  expect fates(outcome) == [:survived, :killed_by(1)]
  expect outcome.family.command().refused.size == 1 and outcome.ended_at >= 6s
}

test "KILL catches a process that has a new pid before any look is over" {
  var plans: List<Plan> = [Plan { exits_at: 990ms }]
  for hop in 0..100 {
    born_at = 989ms + 900us * hop
    plans.push(Plan { parent: hop, born_at, exits_at: born_at + 901us, leaves_group: true })
  }

  var kernel = Kernel.new(plans)
  outcome = kernel.supervise(1s, "KILL")
  expect kernel.signals().size == 1 and not kernel.actors[100].is_born
  expect fates(outcome).count(fate => fate is :killed_by(1)) == 1
}

test "a process that goes out of sight still gets every step" {
  var kernel = Kernel.new([Plan {}, Plan { hidden_from: 500ms, reaction: :ignores }])
  expect fates(kernel.supervise(1s, "TERM:1s,KILL")) == [:killed_by(1), :ended_after(2)]
  expect kernel.signals() == [(21, :term), (20, :term), (21, :kill)]
}

test "a process that was never in sight is waited for, and gets the steps after it appears" {
  var kernel = Kernel.new([Plan {}, Plan { hidden_from: 0s, hidden_until: 1.5s }])
  expect fates(kernel.supervise(1s, "INT:1s,TERM:1s")) == [:killed_by(1), :killed_by(2)]
}

test "a stopped process is woken after its signal, and not before the deadline" {
  var kernel = Kernel.new([Plan { stops_at: 0s, reaction: :cleans_up(500ms) }])
  expect fates(kernel.supervise(1s, "TERM:1s,KILL")) == [:ended_after(1)]
  expect kernel.signals() == [(20, :term), (20, :cont)]
}

test "a process that stops during its grace period is woken too" {
  var kernel = Kernel.new([Plan { stops_at: 1.5s, reaction: :ignores }])
  _ = kernel.supervise(1s, "TERM:1s,KILL")
  expect kernel.signals() == [(20, :term), (20, :cont), (20, :kill)]
}

test "KILL wakes nobody" {
  var kernel = Kernel.new([Plan { stops_at: 0s }])
  expect fates(kernel.supervise(1s, "KILL")) == [:killed_by(1)]
  expect kernel.signals() == [(20, :kill)]
}

test "a step waits for a process that's slow to stop, but only for a second" {
  (stop_takes, wait) = each((50ms, 50ms), (forever, 1s))
  var kernel = Kernel.new([Plan { stop_takes, reaction: :ignores }, Plan {}])
  _ = kernel.supervise(1s, "TERM:1s")
  sent = kernel.delivered.filter(call => call.kind is :term)
  expect sent.size == 2 and sent.all(call => 1s + wait <= call.at <= 1s + wait + moment)
  expect not kernel.actors[0].is_held()
}

test "a child that's forked after the look before a step gets it with the rest" {
  kind = each(SignalKind.term, SignalKind.kill)
  var kernel = Kernel.new([Plan {}, Plan {}, Plan { parent: 1, born_at: 1s + 500us }])
  _ = kernel.supervise(1s, "{kind.name}:1s")
  expect kernel.signals() == [(22, kind), (21, kind), (20, kind)]
}

test "a process that's alone isn't held" {
  var kernel = Kernel.new([Plan {}])
  _ = kernel.supervise(1s, "TERM:1s")
  expect kernel.delivered.map(call => call.kind) == [:term]
}

test "a step of CONT lets each process go with no second one" {
  var kernel = Kernel.new([Plan {}, Plan {}])
  _ = kernel.supervise(1s, "CONT:1s")
  expect kernel.delivered.map(call => call.kind) == [:stop, :stop, :cont, :cont]
}

test "an interrupt starts the ladder early, and more of them don't hurry it" {
  var kernel = Kernel.new([Plan { reaction: :ignores }])
  kernel.interrupts_at = [1s, 1.5s, 2s]
  expect kernel.supervise(1h, "TERM:3s,KILL").exit_code() == 130
  expect kernel.signals() == [(20, :term), (20, :kill)]
  expect kernel.delivered[0].at < 1.1s and kernel.delivered[1].at - kernel.delivered[0].at >= 3s
}

test "an overdue command's own status can be preserved, unless it's a success or there's none" {
  (command, code) = each(
    (Plan {}, 130),
    (Plan { reaction: :cleans_up(500ms), code: 3 }, 3),
    (Plan { reaction: :cleans_up(500ms), code: 0 }, 124),
    (Plan { reaction: :ignores }, 137),
    (Plan { reaction: :is_protected, exits_at: 1.5s, code: 3 }, 3),
    (Plan { reaction: :is_protected, exits_at: 1.5s, code: 0 }, 124),
    (Plan { reaction: :is_protected }, 124),
  )

  daemon = Plan { is_daemon: true, reaction: :cleans_up(each(100ms, 900ms)), code: 9 }
  var kernel = Kernel.new([command, daemon])
  outcome = kernel.supervise(1s, "INT:1s,KILL")
  expect outcome.exit_code(preserve_status: true) == code and outcome.exit_code() == 124
}

test "an interrupt only outranks a preserved status if it started the ladder" {
  (at, code) = each((500ms, 130), (1.2s, 3))
  var kernel = Kernel.new([Plan { reaction: :cleans_up(500ms), code: 3 }])
  kernel.interrupts_at = [at]
  expect kernel.supervise(1s, "TERM:1s,KILL").exit_code(preserve_status: true) == code
}

test "leftovers get their time from the command's end, and then the whole ladder" {
  linger = each(0s, 1.5s)
  var kernel = Kernel.new([Plan { exits_at: 2s, code: 3 }, Plan { reaction: :ignores }])
  outcome = kernel.supervise(1m, "TERM:1s,KILL", Leftovers { linger })
  expect outcome.trigger?.cause == :linger and outcome.exit_code() == 3
  expect kernel.signals() == [(21, :term), (21, :kill)]

  waited = kernel.delivered[0].at - (outcome.family.command().end?.at else forever)
  expect linger <= waited <= linger + moment
  expect kernel.delivered[1].at - kernel.delivered[0].at >= 1s
}

test "lingering never puts off the deadline, which wins a tie" {
  plans = [Plan { exits_at: 500ms }, Plan {}]
  var plain = Kernel.new(plans)
  end = plain.supervise(1s, "TERM:1s").family.command().end else panic("it has exited")
  (linger, cause) = each(
    (1s - end.at - 1us, Cause.linger),
    (1s - end.at, Cause.deadline),
    (1m, Cause.deadline),
    (forever, Cause.deadline),
  )

  var kernel = Kernel.new(plans)
  expect kernel.supervise(1s, "TERM:1s", Leftovers { linger }).trigger?.cause == cause
  expect kernel.delivered[0].at <= 1s + moment
}

test "a command that's only stopped hasn't ended" {
  var kernel = Kernel.new([Plan { stops_at: 0s }, Plan {}])
  expect kernel.supervise(1s, "TERM:1s", Leftovers { linger: 0s }).exit_code() == 124
  expect kernel.delivered[0].at >= 1s
}

test "lingering ends as soon as nobody remains, or the wrapper is told to stop" {
  var kernel = Kernel.new([Plan { exits_at: 1s, code: 3 }, Plan { exits_at: 3s }])
  is_interrupted = each(true, false)
  if is_interrupted { kernel.interrupts_at = [2s] }
  outcome = kernel.supervise(1h, "TERM:1s", Leftovers { linger: 1m })
  expect outcome.trigger?.cause == if is_interrupted { Cause.interrupt(:int) } else { none }
  expect outcome.exit_code() == 3 and outcome.ended_at < if is_interrupted { 2.1s } else { 3.2s }
}

test "a daemon is spared by its name or an argument, and isn't waited for" {
  daemon = each(Plan { name: "agent" }, Plan { arguments: ["java", "agent"] })
  var kernel = Kernel.new([Plan { exits_at: 1s, code: 2 }, daemon, Plan { parent: 1 }])
  outcome = kernel.supervise(1m, "TERM:1s,KILL", sparing(each(none, some(0s), some(1h))))
  expect fates(outcome) == [:natural, :spared, :spared] and outcome.exit_code() == 2
  expect outcome.steps == [] and outcome.ended_at < 1.2s
}

test "a daemon that's born during the look that finds the command's end is spared" {
  var kernel = Kernel.new([
    Plan { exits_at: 0.5ms },
    Plan { exits_at: 1h },
    Plan { name: "agent", parent: 1, born_at: 101.5ms },
  ])
  outcome = kernel.supervise(1m, "TERM:1s", sparing(0s))
  expect kernel.told_of_end_at is some(at) and at < 101.5ms
  expect fates(outcome) == [:natural, :killed_by(1), :spared]
}

test "a spared process isn't signaled or woken, and nor is a child that it has later" {
  var kernel = Kernel.new([
    Plan { exits_at: 1s },
    Plan { reaction: :cleans_up(2s) },
    Plan { name: "agent", parent: 1, renamed: (1.2s, "idle"), stops_at: 2.5s },
    Plan { parent: 2, born_at: 1.5s },
  ])
  outcome = kernel.supervise(1m, "INT:1s,TERM:1h,KILL", sparing(0s))
  expect fates(outcome) == [:natural, :ended_after(2), :spared, :spared]
  expect kernel.signals() == [(21, :int), (21, :term)] and outcome.ended_at < 3.2s
}

test "nobody is spared if the command is overdue, even after it has died" {
  var kernel = Kernel.new([Plan { name: "agent" }, Plan { name: "agent", reaction: :ignores }])
  if each(true, false) { kernel.interrupts_at = [500ms] }
  expect fates(kernel.supervise(1s, "TERM:1s,KILL", sparing(0s))) == [:killed_by(1), :killed_by(2)]
}

test "a name only counts between the command's end and the ladder" {
  var kernel = Kernel.new([
    Plan { exits_at: 1s },
    Plan { name: "agent", renamed: (900ms, "early") },
    Plan { renamed: (1.5s, "agent") },
    Plan { renamed: (2.5s, "agent"), reaction: :ignores },
  ])
  expect fates(kernel.supervise(1m, "TERM:1s,KILL", sparing(1s)))
    == [:natural, :killed_by(1), :spared, :killed_by(2)]
}

test "a process that no look can catch still has its grace period, and KILL, beside a spared one" {
  var plans: List<Plan> = [Plan { exits_at: 990ms }]
  for hop in 0..200 {
    born_at = 989ms + 900us * hop
    plans.push(Plan {
      parent: hop,
      born_at,
      exits_at: born_at + 901us,
      reaction: :ignores,
      hidden_from: born_at,
      hidden_until: 1.05s,
    })
  }

  plans.push(Plan { name: "agent" })
  var kernel = Kernel.new(plans)
  outcome = kernel.supervise(1m, "TERM:100ms,KILL", sparing(0s))
  expect outcome.steps[1].at - outcome.steps[0].at >= 100ms
  expect not kernel.actors[200].is_born and kernel.actors[201].is_alive(outcome.ended_at)
  expect kernel.actors.count(actor => actor.is_alive(outcome.ended_at)) == 1
}
