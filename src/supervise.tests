import unix { SignalKind }
import ./member { Fate }
import ./simulated { Kernel, Plan }

fn fates(outcome: Outcome) -> List<Fate> { outcome.family.members.map(member => member.fate()) }

fn Kernel.signals(self) -> List<(Int, SignalKind)> { @delivered.map(call => (call.pid, call.kind)) }

test "a command that finishes in time is left alone" {
  var kernel = Kernel.new([Plan { exits_at: 1s, code: 3 }])
  outcome = kernel.supervise(1m, "TERM:1s,KILL")
  expect outcome.family.command().own_status() == :exited(3)
  expect outcome.steps == [] and kernel.signals() == [] and outcome.ended_at < 1.2s
}

test "the ladder is climbed only for those that remain" {
  var kernel = Kernel.new([
    Plan {},
    Plan { reaction: :cleans_up(1.5s) },
    Plan { reaction: :ignores, leaves_group: true },
  ])
  outcome = kernel.supervise(1s, "INT:1s,TERM:1s,KILL")
  expect fates(outcome) == [:killed_by(1), :ended_after(2), :killed_by(3)]
  expect kernel.signals()
    == [(20, :int), (21, :int), (22, :int), (21, :term), (22, :term), (22, :kill)]
}

test "a grace period ends as soon as nobody remains" {
  var kernel = Kernel.new([Plan { reaction: :cleans_up(1s) }])
  outcome = kernel.supervise(1s, "TERM:1h,KILL")
  expect outcome.steps.size == 1 and outcome.ended_at < 2.1s
}

test "a command that exits between the last look and the first signal keeps its status" {
  var kernel = Kernel.new([Plan { exits_at: 1s + 500us, code: 3 }])
  outcome = kernel.supervise(1s, "TERM:1s,KILL")
  expect outcome.steps.size == 1 and outcome.family.command().own_status() == :exited(3)
}

test "what a command leaves behind has until the deadline" {
  var kernel = Kernel.new([Plan { exits_at: 1s }, Plan { exits_at: 2s }, Plan {}])
  outcome = kernel.supervise(3s, "TERM:1s")
  expect fates(outcome) == [:natural, :natural, :killed_by(1)]
}

test "a helper that's born during a grace period is spared until the next step" {
  var kernel = Kernel.new([Plan { reaction: :ignores }, Plan { born_at: 1.5s }])
  expect fates(kernel.supervise(1s, "INT:1s,TERM:1s")) == [:survived, :killed_by(2)]
}

test "KILL goes to newcomers, and a process that can't be signaled survives" {
  var kernel = Kernel.new([Plan { reaction: :is_protected }, Plan { born_at: 2s }])
  outcome = kernel.supervise(1s, "KILL")
  expect fates(outcome) == [:survived, :killed_by(1)]
  expect outcome.family.command().refused.size == 1 and outcome.ended_at >= 6s
}

test "a stopped process is woken after its signal, and not before the deadline" {
  var kernel = Kernel.new([Plan { stops_at: 0s, reaction: :cleans_up(500ms) }])
  expect fates(kernel.supervise(1s, "TERM:1s,KILL")) == [:ended_after(1)]
  expect kernel.signals() == [(20, :term), (20, :cont)]
}

test "a process that stops during its grace period is woken too" {
  var kernel = Kernel.new([Plan { stops_at: 1.5s, reaction: :ignores }])
  _ = kernel.supervise(1s, "TERM:1s,KILL")
  expect kernel.signals() == [(20, :term), (20, :cont), (20, :kill)]
}

test "KILL wakes nobody" {
  var kernel = Kernel.new([Plan { stops_at: 0s }])
  expect fates(kernel.supervise(1s, "KILL")) == [:killed_by(1)]
  expect kernel.signals() == [(20, :kill)]
}
