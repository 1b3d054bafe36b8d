import unix { SignalKind }
import ./member { Fate }
import ./simulated { Kernel, Plan, Reaction }

fn fates(outcome: Outcome) -> List<Fate> { outcome.family.members.map(member => member.fate()) }

fn Kernel.signals(self) -> List<(Int, SignalKind)> { @delivered.map(call => (call.pid, call.kind)) }

test "a command that finishes in time is left alone" {
  var kernel = Kernel.new([Plan { exits_at: 1s, code: 3 }])
  outcome = kernel.supervise(1m, "TERM:1s,KILL")
  expect outcome.family.command().own_status() == :exited(3)
  expect outcome.steps == [] and kernel.signals() == [] and outcome.ended_at < 1.2s
}

test "the ladder is climbed only for those that remain" {
  var kernel = Kernel.new([
    Plan {},
    Plan { reaction: :cleans_up(1.5s) },
    Plan { reaction: :ignores, leaves_group: true },
  ])
  outcome = kernel.supervise(1s, "INT:1s,TERM:1s,KILL")
  expect fates(outcome) == [:killed_by(1), :ended_after(2), :killed_by(3)]
  expect kernel.signals()
    == [(20, :int), (21, :int), (22, :int), (21, :term), (22, :term), (22, :kill)]
}

test "a grandchild in a group of its own is followed after its parent has gone" {
  var kernel = Kernel.new([
    Plan {},
    Plan { exits_at: 500ms },
    Plan { parent: 1, leaves_group: true },
    Plan { parent: 2, born_at: 700ms, reaction: :ignores },
  ])
  expect fates(kernel.supervise(1s, "TERM:1s,KILL"))
    == [:killed_by(1), :killed_by(1), :killed_by(2)]
  expect kernel.signals() == [(20, :term), (22, :term), (23, :term), (23, :kill)]
}

test "a child's status is unknown if its own parent reaps it, and known if it's left a zombie" {
  reaps_children = each(true, false)
  var kernel = Kernel.new([Plan { reaction: :ignores, reaps_children }, Plan {}])
  expect fates(kernel.supervise(1s, "TERM:1s,KILL"))
    == [Fate.killed_by(2), if reaps_children { :ended_after(1) } else { :killed_by(1) }]
  expect kernel.signals() == [(20, :term), (21, :term), (20, :kill)]
}

test "a grace period ends as soon as nobody remains" {
  var kernel = Kernel.new([Plan { reaction: :cleans_up(1s) }])
  outcome = kernel.supervise(1s, "TERM:1h,KILL")
  expect outcome.steps.size == 1 and outcome.ended_at < 2.1s
}

test "a command that exits between the last look and the first signal keeps its status" {
  var kernel = Kernel.new([Plan { exits_at: 1s + 500us, code: 3 }])
  outcome = kernel.supervise(1s, "TERM:1s,KILL")
  expect outcome.steps.size == 1 and outcome.family.command().own_status() == :exited(3)
}

test "what a command leaves behind has until the deadline" {
  var kernel = Kernel.new([Plan { exits_at: 1s }, Plan { exits_at: 2s }, Plan {}])
  outcome = kernel.supervise(3s, "TERM:1s")
  expect fates(outcome) == [:natural, :natural, :killed_by(1)]
}

test "a helper that's born during a grace period is spared until the next step" {
  var kernel = Kernel.new([Plan { reaction: :ignores }, Plan { born_at: 1.5s, is_daemon: true }])
  expect fates(kernel.supervise(1s, "INT:1s,TERM:1s")) == [:survived, :killed_by(2)]
}

test "KILL goes to newcomers, and a process that can't be signaled survives" {
  var kernel = Kernel.new([Plan { reaction: :is_protected }, Plan { born_at: 2s, is_daemon: true }])
  outcome = kernel.supervise(1s, "KILL")
  expect fates(outcome) == [:survived, :killed_by(1)]
  expect outcome.family.command().refused.size == 1 and outcome.ended_at >= 6s
}

test "KILL catches a process that has a new pid before any look is over" {
  var plans: List<Plan> = [Plan { exits_at: 990ms }]
  for hop in 0..100 {
    born_at = 989ms + 900us * hop
    plans.push(Plan { parent: hop, born_at, exits_at: born_at + 901us, leaves_group: true })
  }

  var kernel = Kernel.new(plans)
  outcome = kernel.supervise(1s, "KILL")
  expect kernel.delivered.size == 1 and not kernel.actors[100].is_born
  expect fates(outcome).count(fate => fate is :killed_by(1)) == 1
}

test "a process that goes out of sight still gets every step" {
  var kernel = Kernel.new([Plan {}, Plan { hidden_from: 500ms, reaction: :ignores }])
  expect fates(kernel.supervise(1s, "TERM:1s,KILL")) == [:killed_by(1), :ended_after(2)]
  expect kernel.signals() == [(20, :term), (21, :term), (21, :kill)]
}

test "a process that was never in sight is waited for, and gets the steps after it appears" {
  var kernel = Kernel.new([Plan {}, Plan { hidden_from: 0s, hidden_until: 1.5s }])
  expect fates(kernel.supervise(1s, "INT:1s,TERM:1s")) == [:killed_by(1), :killed_by(2)]
}

test "a stopped process is woken after its signal, and not before the deadline" {
  var kernel = Kernel.new([Plan { stops_at: 0s, reaction: :cleans_up(500ms) }])
  expect fates(kernel.supervise(1s, "TERM:1s,KILL")) == [:ended_after(1)]
  expect kernel.signals() == [(20, :term), (20, :cont)]
}

test "a process that stops during its grace period is woken too" {
  var kernel = Kernel.new([Plan { stops_at: 1.5s, reaction: :ignores }])
  _ = kernel.supervise(1s, "TERM:1s,KILL")
  expect kernel.signals() == [(20, :term), (20, :cont), (20, :kill)]
}

test "KILL wakes nobody" {
  var kernel = Kernel.new([Plan { stops_at: 0s }])
  expect fates(kernel.supervise(1s, "KILL")) == [:killed_by(1)]
  expect kernel.signals() == [(20, :kill)]
}

test "an interrupt starts the ladder early, and more of them don't hurry it" {
  var kernel = Kernel.new([Plan { reaction: :ignores }])
  kernel.interrupts_at = [1s, 1.5s, 2s]
  expect kernel.supervise(1h, "TERM:3s,KILL").exit_code() == 130
  expect kernel.signals() == [(20, :term), (20, :kill)]
  expect kernel.delivered[0].at < 1.1s and kernel.delivered[1].at - kernel.delivered[0].at >= 3s
}

// Generated times lie on a coarse grid, or just off it, so that events often race with a step.
data Time { quarters: Quarters, is_just_after: Bool }
type Quarters = Int where 0 <= it <= 12

fn Time.duration(self) -> Duration {
  250ms * @quarters + if @is_just_after { 600us } else { 0s }
}

type Temper = dies | ignores | cleans_up(Time) | is_protected

data Life {
  parent: u8,
  is_daemon: Bool,
  born: Time?,
  exits: Time?,
  stops: Time?,
  temper: Temper,
  code: u8,
  leaves_group: Bool,
  reaps_children: Bool,
}

type Lives = List<Life> where 1 <= it.size <= 5

// Each step has a signal of its own, so that the kernel's record shows which step sent it.
const polite_signals: [SignalKind; 3] = [:int, :hup, :term]
type Graces = List<Time> where 1 <= it.size <= 3

fn Life.plan(self, index: Int) -> Plan {
  born_at = if index == 0 { 0s } else { @born?.duration() else 0s }
  reaction: Reaction = match @temper {
    :dies => :dies
    :ignores => :ignores
    :cleans_up(time) => :cleans_up(time.duration())
    :is_protected => :is_protected
  }

  Plan {
    parent: Int(@parent) % max(index, 1),
    is_daemon: @is_daemon,
    born_at,
    exits_at: born_at + (@exits?.duration() else forever),
    stops_at: @stops?.duration() else forever,
    code: @code,
    reaction,
    leaves_group: @leaves_group,
    reaps_children: @reaps_children,
  }
}

test "every rule holds, by the kernel's own record" (lives: Lives, graces: Graces, kills: Bool) {
  var steps = List<Step>(), plans = List<Plan>()
  for index, grace in graces {
    steps.push(Step { signal: polite_signals[index], grace: grace.duration() })
  }

  if kills { steps.push(Step { signal: :kill, grace: 0s }) }
  for index, life in lives { plans.push(life.plan(index)) }
  var kernel = Kernel.new(plans)
  written = steps.map(step => "{step.signal.name}:{step.grace.micros()}us").join(",")
  outcome = kernel.supervise(1s, written)

  expect not kernel.has_hit_stranger
  expect kernel.delivered.all(call => call.at >= 1s)

  // Each signal comes at least the grace periods between them after any of an earlier step.
  sent = kernel.delivered.filter_map(call => {
    (try steps.find_where(step => step.signal == call.kind), call.at)
  })

  for (earlier, earlier_at) in sent {
    for (later, later_at) in sent {
      if earlier < later {
        expect (later_at - earlier_at).micros()
          >= steps[earlier..later].sum(step => step.grace.micros())
      }
    }
  }

  for index, actor in kernel.actors {
    pid = simulated.command + index
    got = kernel.delivered.filter(call => call.pid == pid and call.kind != :cont)
    is_protected = actor.plan.reaction is :is_protected

    // One that was there from the start gets each step once, in order, for as long as it lives.
    if actor.is_alive(0s) and not is_protected {
      expect got.map(call => call.kind) == steps.first_items(got.size).map(step => step.signal)
      if actor.is_alive(outcome.ended_at) {
        expect got.size == steps.size and not kills
        expect outcome.ended_at - got[got.size - 1].at >= steps[steps.size - 1].grace
      }

      if actor.plan.stops_at < 1s and got.size > 0 { expect actor.is_woken }
    }

    if outcome.family.members.first_where(member => member.id.pid == pid) is some(member) {
      expect member.end?.status == if actor.is_status_told { actor.status } else { none }
      match member.fate() {
        :natural => expect got.is_empty() and not actor.is_alive(outcome.ended_at)
        :killed_by(step) => expect actor.status == :killed(steps[step - 1].signal.number)
        :ended_after(step) => expect got.last()?.kind == steps[step - 1].signal
        :survived => expect outcome.steps.size == steps.size
      }
    } else {
      expect got.is_empty()
    }
  }

  first = kernel.actors[0]
  if first.plan.exits_at <= 1s { expect outcome.exit_code() == first.plan.code }
  if first.plan.exits_at > 1.01s { expect outcome.exit_code() == 124 }
}
