import unix { SignalKind }
import ./member { Fate }
import ./outcome { Cause }
import ./simulated { Call, Kernel, Plan, Reaction }

fn fates(outcome: Outcome) -> List<Fate> { outcome.family.members.map(member => member.fate()) }

fn Kernel.signals(self) -> List<(Int, SignalKind)> {
  @delivered.filter(call => not call.is_for_hold).map(call => (call.pid, call.kind))
}

test "a command that finishes in time is left alone" {
  var kernel = Kernel.new([Plan { exits_at: 1s, code: 3 }])
  outcome = kernel.supervise(1m, "TERM:1s,KILL")
  expect outcome.family.command().own_status() == :exited(3)
  expect outcome.steps == [] and kernel.signals() == [] and outcome.ended_at < 1.2s
}

test "the ladder is climbed only for those that remain" {
  var kernel = Kernel.new([
    Plan {},
    Plan { reaction: :cleans_up(1.5s) },
    Plan { reaction: :ignores, leaves_group: true },
  ])
  outcome = kernel.supervise(1s, "INT:1s,TERM:1s,KILL")
  expect fates(outcome) == [:killed_by(1), :ended_after(2), :killed_by(3)]
  expect kernel.signals()
    == [(22, :int), (21, :int), (20, :int), (22, :term), (21, :term), (22, :kill)]
}

test "a grandchild in a group of its own is followed after its parent has gone" {
  var kernel = Kernel.new([
    Plan {},
    Plan { exits_at: 500ms },
    Plan { parent: 1, leaves_group: true },
    Plan { parent: 2, born_at: 700ms, reaction: :ignores },
  ])
  expect fates(kernel.supervise(1s, "TERM:1s,KILL"))
    == [:killed_by(1), :killed_by(1), :killed_by(2)]
  expect kernel.signals() == [(23, :term), (22, :term), (20, :term), (23, :kill)]
}

test "a child's status is unknown if its own parent reaps it, and known if it's left a zombie" {
  reaps_children = each(true, false)
  var kernel = Kernel.new([Plan { reaction: :ignores, reaps_children }, Plan {}])
  expect fates(kernel.supervise(1s, "TERM:1s,KILL"))
    == [Fate.killed_by(2), if reaps_children { :ended_after(1) } else { :killed_by(1) }]
  expect kernel.signals() == [(21, :term), (20, :term), (20, :kill)]
}

test "a grace period ends as soon as nobody remains" {
  var kernel = Kernel.new([Plan { reaction: :cleans_up(1s) }])
  outcome = kernel.supervise(1s, "TERM:1h,KILL")
  expect outcome.steps.size == 1 and outcome.ended_at < 2.1s
}

test "a command that exits between the last look and the first signal keeps its status" {
  var kernel = Kernel.new([Plan { exits_at: 1s + 500us, code: 3 }])
  outcome = kernel.supervise(1s, "TERM:1s,KILL")
  expect outcome.steps.size == 1 and outcome.family.command().own_status() == :exited(3)
}

test "what a command leaves behind has until the deadline" {
  var kernel = Kernel.new([Plan { exits_at: 1s }, Plan { exits_at: 2s }, Plan {}])
  outcome = kernel.supervise(3s, "TERM:1s")
  expect fates(outcome) == [:natural, :natural, :killed_by(1)]
}

test "a helper that's born during a grace period is left alone until the next step" {
  var kernel = Kernel.new([Plan { reaction: :ignores }, Plan { born_at: 1.5s, is_daemon: true }])
  expect fates(kernel.supervise(1s, "INT:1s,TERM:1s")) == [:survived, :killed_by(2)]
}

test "KILL goes to newcomers, and a process that can't be signaled survives" {
  var kernel = Kernel.new([Plan { reaction: :is_protected }, Plan { born_at: 2s, is_daemon: true }])
  outcome = kernel.supervise(1s, "KILL")
  expect fates(outcome) == [:survived, :killed_by(1)]
  expect outcome.family.command().refused.size == 1 and outcome.ended_at >= 6s
}

test "KILL catches a process that has a new pid before any look is over" {
  var plans: List<Plan> = [Plan { exits_at: 990ms }]
  for hop in 0..100 {
    born_at = 989ms + 900us * hop
    plans.push(Plan { parent: hop, born_at, exits_at: born_at + 901us, leaves_group: true })
  }

  var kernel = Kernel.new(plans)
  outcome = kernel.supervise(1s, "KILL")
  expect kernel.signals().size == 1 and not kernel.actors[100].is_born
  expect fates(outcome).count(fate => fate is :killed_by(1)) == 1
}

test "a process that goes out of sight still gets every step" {
  var kernel = Kernel.new([Plan {}, Plan { hidden_from: 500ms, reaction: :ignores }])
  expect fates(kernel.supervise(1s, "TERM:1s,KILL")) == [:killed_by(1), :ended_after(2)]
  expect kernel.signals() == [(21, :term), (20, :term), (21, :kill)]
}

test "a process that was never in sight is waited for, and gets the steps after it appears" {
  var kernel = Kernel.new([Plan {}, Plan { hidden_from: 0s, hidden_until: 1.5s }])
  expect fates(kernel.supervise(1s, "INT:1s,TERM:1s")) == [:killed_by(1), :killed_by(2)]
}

test "a stopped process is woken after its signal, and not before the deadline" {
  var kernel = Kernel.new([Plan { stops_at: 0s, reaction: :cleans_up(500ms) }])
  expect fates(kernel.supervise(1s, "TERM:1s,KILL")) == [:ended_after(1)]
  expect kernel.signals() == [(20, :term), (20, :cont)]
}

test "a process that stops during its grace period is woken too" {
  var kernel = Kernel.new([Plan { stops_at: 1.5s, reaction: :ignores }])
  _ = kernel.supervise(1s, "TERM:1s,KILL")
  expect kernel.signals() == [(20, :term), (20, :cont), (20, :kill)]
}

test "KILL wakes nobody" {
  var kernel = Kernel.new([Plan { stops_at: 0s }])
  expect fates(kernel.supervise(1s, "KILL")) == [:killed_by(1)]
  expect kernel.signals() == [(20, :kill)]
}

test "a step waits for a process that's slow to stop, but only for a second" {
  (stop_takes, wait) = each((50ms, 50ms), (forever, 1s))
  var kernel = Kernel.new([Plan { stop_takes, reaction: :ignores }, Plan {}])
  _ = kernel.supervise(1s, "TERM:1s")
  sent = kernel.delivered.filter(call => call.kind is :term)
  expect sent.size == 2 and sent.all(call => 1s + wait <= call.at <= 1s + wait + moment)
  expect not kernel.actors[0].is_held()
}

test "a child that's forked after the look before a step gets it with the rest" {
  kind = each(SignalKind.term, SignalKind.kill)
  var kernel = Kernel.new([Plan {}, Plan {}, Plan { parent: 1, born_at: 1s + 500us }])
  _ = kernel.supervise(1s, "{kind.name}:1s")
  expect kernel.signals() == [(22, kind), (21, kind), (20, kind)]
}

test "a process that's alone isn't held" {
  var kernel = Kernel.new([Plan {}])
  _ = kernel.supervise(1s, "TERM:1s")
  expect kernel.delivered.map(call => call.kind) == [:term]
}

test "a step of CONT lets each process go with no second one" {
  var kernel = Kernel.new([Plan {}, Plan {}])
  _ = kernel.supervise(1s, "CONT:1s")
  expect kernel.delivered.map(call => call.kind) == [:stop, :stop, :cont, :cont]
}

test "an interrupt starts the ladder early, and more of them don't hurry it" {
  var kernel = Kernel.new([Plan { reaction: :ignores }])
  kernel.interrupts_at = [1s, 1.5s, 2s]
  expect kernel.supervise(1h, "TERM:3s,KILL").exit_code() == 130
  expect kernel.signals() == [(20, :term), (20, :kill)]
  expect kernel.delivered[0].at < 1.1s and kernel.delivered[1].at - kernel.delivered[0].at >= 3s
}

test "an overdue command's own status can be preserved, unless it's a success or there's none" {
  (command, code) = each(
    (Plan {}, 130),
    (Plan { reaction: :cleans_up(500ms), code: 3 }, 3),
    (Plan { reaction: :cleans_up(500ms), code: 0 }, 124),
    (Plan { reaction: :ignores }, 137),
    (Plan { reaction: :is_protected, exits_at: 1.5s, code: 3 }, 3),
    (Plan { reaction: :is_protected, exits_at: 1.5s, code: 0 }, 124),
    (Plan { reaction: :is_protected }, 124),
  )

  daemon = Plan { is_daemon: true, reaction: :cleans_up(each(100ms, 900ms)), code: 9 }
  var kernel = Kernel.new([command, daemon])
  outcome = kernel.supervise(1s, "INT:1s,KILL")
  expect outcome.exit_code(preserve_status: true) == code and outcome.exit_code() == 124
}

test "an interrupt only outranks a preserved status if it started the ladder" {
  (at, code) = each((500ms, 130), (1.2s, 3))
  var kernel = Kernel.new([Plan { reaction: :cleans_up(500ms), code: 3 }])
  kernel.interrupts_at = [at]
  expect kernel.supervise(1s, "TERM:1s,KILL").exit_code(preserve_status: true) == code
}

test "leftovers get their time from the command's end, and then the whole ladder" {
  linger = each(0s, 1.5s)
  var kernel = Kernel.new([Plan { exits_at: 2s, code: 3 }, Plan { reaction: :ignores }])
  outcome = kernel.supervise(1m, "TERM:1s,KILL", Leftovers { linger })
  expect outcome.trigger?.cause == :linger and outcome.exit_code() == 3
  expect kernel.signals() == [(21, :term), (21, :kill)]

  waited = kernel.delivered[0].at - (outcome.family.command().end?.at else forever)
  expect linger <= waited <= linger + moment
  expect kernel.delivered[1].at - kernel.delivered[0].at >= 1s
}

test "lingering never puts off the deadline, which wins a tie" {
  plans = [Plan { exits_at: 500ms }, Plan {}]
  var plain = Kernel.new(plans)
  end = plain.supervise(1s, "TERM:1s").family.command().end else panic("it has exited")
  (linger, cause) = each(
    (1s - end.at - 1us, Cause.linger),
    (1s - end.at, Cause.deadline),
    (1m, Cause.deadline),
    (forever, Cause.deadline),
  )

  var kernel = Kernel.new(plans)
  expect kernel.supervise(1s, "TERM:1s", Leftovers { linger }).trigger?.cause == cause
  expect kernel.delivered[0].at <= 1s + moment
}

test "a command that's only stopped hasn't ended" {
  var kernel = Kernel.new([Plan { stops_at: 0s }, Plan {}])
  expect kernel.supervise(1s, "TERM:1s", Leftovers { linger: 0s }).exit_code() == 124
  expect kernel.delivered[0].at >= 1s
}

test "lingering ends as soon as nobody remains, or the wrapper is told to stop" {
  var kernel = Kernel.new([Plan { exits_at: 1s, code: 3 }, Plan { exits_at: 3s }])
  is_interrupted = each(true, false)
  if is_interrupted { kernel.interrupts_at = [2s] }
  outcome = kernel.supervise(1h, "TERM:1s", Leftovers { linger: 1m })
  expect outcome.trigger?.cause == if is_interrupted { Cause.interrupt(:int) } else { none }
  expect outcome.exit_code() == 3 and outcome.ended_at < if is_interrupted { 2.1s } else { 3.2s }
}

fn sparing(linger: Linger?) -> Leftovers {
  Leftovers { linger, names_to_spare: ["other", "agent"] }
}

test "a daemon is spared by its name or an argument, and isn't waited for" {
  daemon = each(Plan { name: "agent" }, Plan { arguments: ["java", "agent"] })
  var kernel = Kernel.new([Plan { exits_at: 1s, code: 2 }, daemon, Plan { parent: 1 }])
  outcome = kernel.supervise(1m, "TERM:1s,KILL", sparing(each(none, some(0s), some(1h))))
  expect fates(outcome) == [:natural, :spared, :spared] and outcome.exit_code() == 2
  expect outcome.steps == [] and outcome.ended_at < 1.2s
}

test "a daemon that's born during the look that finds the command's end is spared" {
  var kernel = Kernel.new([
    Plan { exits_at: 0.5ms },
    Plan { exits_at: 1h },
    Plan { name: "agent", parent: 1, born_at: 101.5ms },
  ])
  outcome = kernel.supervise(1m, "TERM:1s", sparing(0s))
  expect kernel.told_of_end_at is some(at) and at < 101.5ms
  expect fates(outcome) == [:natural, :killed_by(1), :spared]
}

test "a spared process isn't signaled or woken, and nor is a child that it has later" {
  var kernel = Kernel.new([
    Plan { exits_at: 1s },
    Plan { reaction: :cleans_up(2s) },
    Plan { name: "agent", parent: 1, renamed: (1.2s, "idle"), stops_at: 2.5s },
    Plan { parent: 2, born_at: 1.5s },
  ])
  outcome = kernel.supervise(1m, "INT:1s,TERM:1h,KILL", sparing(0s))
  expect fates(outcome) == [:natural, :ended_after(2), :spared, :spared]
  expect kernel.signals() == [(21, :int), (21, :term)] and outcome.ended_at < 3.2s
}

test "nobody is spared if the command is overdue, even after it has died" {
  var kernel = Kernel.new([Plan { name: "agent" }, Plan { name: "agent", reaction: :ignores }])
  if each(true, false) { kernel.interrupts_at = [500ms] }
  expect fates(kernel.supervise(1s, "TERM:1s,KILL", sparing(0s))) == [:killed_by(1), :killed_by(2)]
}

test "a name only counts between the command's end and the ladder" {
  var kernel = Kernel.new([
    Plan { exits_at: 1s },
    Plan { name: "agent", renamed: (900ms, "early") },
    Plan { renamed: (1.5s, "agent") },
    Plan { renamed: (2.5s, "agent"), reaction: :ignores },
  ])
  expect fates(kernel.supervise(1m, "TERM:1s,KILL", sparing(1s)))
    == [:natural, :killed_by(1), :spared, :killed_by(2)]
}

test "a process that no look can catch still has its grace period, and KILL, beside a spared one" {
  var plans: List<Plan> = [Plan { exits_at: 990ms }]
  for hop in 0..200 {
    born_at = 989ms + 900us * hop
    plans.push(Plan {
      parent: hop,
      born_at,
      exits_at: born_at + 901us,
      reaction: :ignores,
      hidden_from: born_at,
      hidden_until: 1.05s,
    })
  }

  plans.push(Plan { name: "agent" })
  var kernel = Kernel.new(plans)
  outcome = kernel.supervise(1m, "TERM:100ms,KILL", sparing(0s))
  expect outcome.steps[1].at - outcome.steps[0].at >= 100ms
  expect not kernel.actors[200].is_born and kernel.actors[201].is_alive(outcome.ended_at)
  expect kernel.actors.count(actor => actor.is_alive(outcome.ended_at)) == 1
}

// Generated times lie on a coarse grid, or just off it, so that events often race with a step.
data Time { quarters: Quarters, is_just_after: Bool }
type Quarters = Int where 0 <= it <= 12

fn Time.duration(self) -> Duration {
  250ms * @quarters + if @is_just_after { 600us } else { 0s }
}

type Temper = dies | ignores | cleans_up(Time) | is_protected

data Life {
  parent: u8,
  is_daemon: Bool,
  born: Time?,
  exits: Time?,
  stops: Time?,
  temper: Temper,
  code: u8,
  leaves_group: Bool,
  starts_session: Bool,
  is_slow_to_stop: Bool,
  reaps_children: Bool,
  hidden: (Time, Time?)?,  // This says from when, and for how long.
  is_agent: Bool,          // It starts with the name that's to be spared.
  renamed: Time?,          // At this time it loses that name, or takes it.
}

type Lives = List<Life> where 1 <= it.size <= 5

type PoliteSignal = int | hup | term
type Rungs = List<(PoliteSignal, Time)> where 1 <= it.size <= 3
type Interrupts = List<Time> where it.size <= 3

data World {
  lives: Lives,
  rungs: Rungs,
  kills: Bool,
  interrupts: Interrupts,
  linger: Time?,
  spares: Bool,
}

fn Life.plan(self, index: Int) -> Plan {
  born_at = if index == 0 { 0s } else { @born?.duration() else 0s }
  reaction: Reaction = match @temper {
    :dies => :dies
    :ignores => :ignores
    :cleans_up(time) => :cleans_up(time.duration())
    :is_protected => :is_protected
  }

  // The supervisor refuses a command that it can't see at the start.
  hidden_from = max(@hidden?.0.duration() else forever, if index == 0 { 1us } else { 0s })
  (name, new_name) = if @is_agent { ("agent", "sh") } else { ("sh", "agent") }
  Plan {
    name,
    renamed: @renamed.map(time => (time.duration(), copy new_name)),
    parent: Int(@parent) % max(index, 1),
    is_daemon: @is_daemon,
    born_at,
    exits_at: born_at + (@exits?.duration() else forever),
    stops_at: @stops?.duration() else forever,
    code: @code,
    reaction,
    leaves_group: @leaves_group,
    starts_session: @starts_session,
    stop_takes: if @is_slow_to_stop { 200us } else { 0s },
    reaps_children: @reaps_children,
    hidden_from,
    hidden_until: hidden_from + (@hidden?.1?.duration() else forever),
  }
}

// A finished run. `due` is when its ladder ought to start.
data Run { kernel: Kernel, steps: List<Step>, due: Duration, spares: Bool, outcome: Outcome }

const deadline = 1s

// This is time enough for a look, and for a signal to each process.
const moment = 5ms

// This is time enough to hold the family, with a survey for each generation of newcomers.
const time_to_hold = 5ms

fn World.run(self) -> Run {
  var steps = @rungs.map(((signal, grace)) => Step {
    signal: SignalKind.from_name(signal.name) else panic("each is a signal's name"),
    grace: grace.duration(),
  })

  if @kills { steps.push(Step { signal: :kill, grace: 0s }) }
  var kernel = Kernel.new(List.filled_by(@lives.size, index => @lives[index].plan(index)))
  kernel.interrupts_at = @interrupts.map(time => time.duration()).sorted()
  var due = min(deadline, kernel.interrupts_at.first() else forever)
  written = steps.map(step => "{step.signal.name}:{step.grace.micros()}us").join(",")
  linger = @linger?.duration()
  outcome = kernel.supervise(
    deadline,
    written,
    if @spares { sparing(linger) } else { Leftovers { linger } },
  )
  if kernel.told_of_end_at is some(at) and linger is some(length) { due = min(due, at + length) }
  Run { kernel, steps, due, spares: @spares, outcome }
}

// Returns the index of the step that was under way at that time. A ladder may repeat a signal, so
// the signal alone doesn't tell.
fn Run.step_at(self, at: Duration) -> Int {
  @outcome.steps.find_last_where(step => step.at <= at) else panic("a signal came before any step")
}

fn Run.end_of_step(self, step: Int) -> Duration {
  @outcome.steps.get(step + 1)?.at else @outcome.ended_at
}

// Returns the ladder's signals that reached this actor, without the STOPs and CONTs that held and
// woke it.
fn Run.signals_to(self, index: Int) -> List<Call> {
  @kernel.delivered.filter(
    call => call.pid == simulated.command + index and call.kind is not :stop | :cont
  )
}

// This is the supervisor's own word, which expect_rightly_spared checks.
fn Run.spared_at(self, index: Int) -> Duration {
  pid = simulated.command + index
  @outcome.family.members.first_where(member => member.id.pid == pid)?.spared_at else forever
}

// Returns whether this actor is spared, or is below one that is, or only comes of one after the
// run.
fn Run.is_excused(self, index: Int, at: Duration) -> Bool {
  if @spared_at(index) <= at { return true }
  plan = @kernel.actors[index].plan
  is_tied = plan.born_at > @outcome.ended_at or @kernel.parent_of(index, at) is not none
  index > 0 and is_tied and @is_excused(plan.parent, at)
}

fn Run.does_anyone_remain(self, at: Duration) -> Bool {
  for index, actor in @kernel.actors {
    if actor.is_alive(at) and not @is_excused(index, min(at, @outcome.ended_at)) { return true }
  }

  false
}

// Returns whether the supervisor could have followed this actor's line of descent all that while.
fn Run.is_in_sight(self, index: Int, from: Duration, until: Duration) -> Bool {
  plan = @kernel.actors[index].plan
  plan.born_at <= from
    and (until < plan.hidden_from or plan.hidden_until <= from)
    and (index == 0 or @is_in_sight(plan.parent, from, until))
}

// Returns when the supervisor could first know that it needn't wait for this actor.
fn Run.remains_until(self, index: Int) -> Duration {
  actor = @kernel.actors[index]
  if not actor.is_born { return 0s }

  // A hidden zombie can't be told from a live process, and a spared parent may never reap it.
  var ends_at = actor.ends_at
  if @kernel.parent_of(index, ends_at) is some(parent)
      and @spared_at(parent) < forever
      and not @kernel.actors[parent].plan.reaps_children
      and actor.plan.hidden_from <= ends_at + 100ms + moment {
    ends_at = max(ends_at, min(actor.plan.hidden_until, @kernel.actors[parent].ends_at))
  }

  min(ends_at, @spared_at(index))
}

fn Run.expect_steps_on_time(self) {
  expect @kernel.delivered.all(call => call.at >= @due)
  if @does_anyone_remain(@due + moment) { expect @outcome.steps[0].at <= @due + moment }
  expect @outcome.steps.map(taken => taken.step) == @steps.first_items(@outcome.steps.size)

  // Each signal comes at least the grace periods between them after any of an earlier step.
  sent = @kernel.delivered.filter(call => call.kind is not :stop | :cont)
  for call in sent {
    earlier = @step_at(call.at)
    expect call.kind == @steps[earlier].signal
    for next in sent {
      later = @step_at(next.at)
      if earlier < later {
        expect (next.at - call.at).micros()
          >= @steps[earlier..later].sum(step => step.grace.micros())
      }
    }
  }

  // A step is over as soon as its grace period is, and no sooner while anyone remains.
  for index, taken in @outcome.steps {
    grace = if taken.step.signal is :kill { 5s } else { taken.step.grace }
    length = @end_of_step(index) - taken.at
    expect length <= time_to_hold + grace + moment
    if @does_anyone_remain(@end_of_step(index)) { expect length >= grace }
  }

  // The run ends when the ladder is used up, or within two looks of the last process's end, or
  // of its being spared.
  if @does_anyone_remain(@outcome.ended_at) { expect @outcome.steps.size == @steps.size }
  last_ends = List.filled_by(@kernel.actors.size, index => @remains_until(index))
  expect last_ends.any(at => at + 200ms + moment > @outcome.ended_at)
}

fn Run.expect_reached(self, index: Int) {
  actor = @kernel.actors[index]
  got = @signals_to(index)
  for step, taken in @outcome.steps {
    count = got.count(call => @step_at(call.at) == step)
    expect count <= 1

    // One that was seen at the start is followed even if it's hidden later.
    was_found = @is_in_sight(index, 0s, moment) or @is_in_sight(index, taken.at - moment, taken.at)
    if was_found and actor.is_alive(taken.at + moment) and @spared_at(index) > taken.at {
      expect count == 1
    }
  }

  if @spared_at(index) <= @outcome.ended_at { return }

  if actor.is_alive(@outcome.ended_at) and got.last() is some(last) {
    expect last.kind != :kill and @outcome.ended_at - last.at >= @steps[@step_at(last.at)].grace
  }

  // KILL also goes to one that's born, or comes into sight, during its grace period.
  if @steps.last()?.signal == :kill
      and @is_in_sight(index, @outcome.ended_at - 20ms, @outcome.ended_at) {
    expect not actor.is_alive(@outcome.ended_at)
  }
}

fn Run.expect_woken(self, index: Int) {
  actor = @kernel.actors[index]
  wakes = @kernel.delivered.filter(
    call => call.pid == simulated.command + index and call.kind == :cont and not call.is_for_hold
  )
  expect wakes.all(wake => wake.at >= actor.plan.stops_at)
  for step, taken in @outcome.steps {
    // The supervisor looks just before a step, and every 10 ms during its grace period.
    stopped_at = max(max(actor.plan.stops_at, actor.plan.born_at), taken.at - moment)
    if taken.step.signal is :kill or stopped_at > @end_of_step(step) - moment { continue }
    limit = min(stopped_at + 10ms + moment, @end_of_step(step))
    if actor.is_alive(limit)
        and @spared_at(index) > limit
        and @is_in_sight(index, stopped_at, limit) {
      expect wakes.any(wake => wake.at <= limit)
    }
  }
}

// Whether the supervisor had this actor in sight and within reach as that step began.
fn Run.is_within_reach(self, index: Int, step: Int) -> Bool {
  at = @outcome.steps[step].at
  @kernel.actors[index].plan.reaction is not :is_protected
    and @spared_at(index) == forever
    and @is_in_sight(index, at - moment, at + moment)
}

// Any process may be reading from any other. So from when a step ends one until the others have had
// its signal, none of them may run.
fn Run.expect_no_head_start(self, index: Int) {
  for call in @signals_to(index) {
    step = @step_at(call.at)
    if not @is_within_reach(index, step) { continue }
    for other in @kernel.actors {
      if @outcome.steps[step].at <= other.doomed_at <= other.ends_at < call.at {
        expect [other.ends_at, call.at - 1us].all(at => @kernel.actors[index].is_stopped(at))
      }
    }
  }
}

// No end that the ladder brings about orphans the group of a process that's still stopped, unless
// that has stopped itself since the step began.
fn Run.expect_no_hangup(self, index: Int) {
  actor = @kernel.actors[index]
  for other in @kernel.actors {
    at = other.ends_at
    if other.doomed_at == forever or not actor.is_stopped(at) { continue }
    step = @step_at(at)
    if not @is_within_reach(index, step)
        or actor.plan.stops_at >= @outcome.steps[step].at - moment and actor.plan.stops_at <= at {
      continue
    }

    expect @kernel.is_orphaned(actor.group, at - 1us) or not @kernel.is_orphaned(actor.group, at)
  }
}

// Nobody is left stopped, and no parent within reach runs while its child is held.
fn Run.expect_unseen_hold(self, index: Int) {
  actor = @kernel.actors[index]
  expect not actor.is_held() or not actor.is_alive(@outcome.ended_at)
  for held in actor.holds {
    last = min(held.until, actor.ends_at) - 1us
    if held.from > last { continue }
    expect last - held.from < moment
    for at in [held.from, last] {
      if @kernel.parent_of(index, at) is some(parent) and @is_within_reach(parent, @step_at(at)) {
        expect @kernel.actors[parent].is_stopped(at)
      }
    }
  }
}

fn Run.expect_fair_report(self, index: Int) {
  actor = @kernel.actors[index]
  got = @signals_to(index)
  member = @outcome.family.members.first_where(
    each => each.id.pid == simulated.command + index
  ) else {
    expect got.is_empty()
    return
  }

  expect member.status() == if actor.is_status_told { actor.status } else { none }
  match member.fate() {
    :natural => expect got.is_empty() and not actor.is_alive(@outcome.ended_at)
    :killed_by(step) => {
      expect actor.status == :killed(@steps[step - 1].signal.number)
      expect got.any(call => @step_at(call.at) == step - 1)
    }
    :ended_after(step) => expect @step_at(got[got.size - 1].at) == step - 1
    :spared => expect not actor.is_status_told and @spared_at(index) <= @outcome.ended_at
    :survived => expect @outcome.steps.size == @steps.size
  }
}

// Returns whether this actor had the name all that while, or only at some point in it.
fn Run.is_agent(self, index: Int, from: Duration, until: Duration, throughout: Bool) -> Bool {
  matches = [from, until].map(at => @spares and @kernel.actors[index].name(at) == "agent")
  if throughout { not matches.has(false) } else { matches.has(true) }
}

fn Run.expect_rightly_spared(self, index: Int) {
  actor = @kernel.actors[index]
  spared_at = @spared_at(index)
  ladder_at = @outcome.steps.first()?.at else @outcome.ended_at
  told_at = @kernel.told_of_end_at else forever
  if told_at > ladder_at {
    expect spared_at == forever
    return
  }

  // It's only spared for its name, in time, or for its parent. Then nothing is sent to it.
  if spared_at < forever {
    is_named = told_at <= spared_at <= ladder_at
      and @is_agent(index, spared_at, spared_at + moment, throughout: false)
    is_child =
      @kernel.parent_of(index, spared_at) is some(parent) and @spared_at(parent) <= spared_at
    expect is_named or is_child
    expect @kernel.delivered.all(
      call => call.pid != simulated.command + index or call.at < spared_at
    )
  }

  // The supervisor looks as the command ends, and just before each step and the run's end.
  for at in [told_at + moment, @outcome.ended_at] + @outcome.steps.map(taken => taken.at) {
    from = at - moment
    if not actor.is_alive(at) or not @is_in_sight(index, from, at) { continue }
    if told_at <= from <= ladder_at - moment and @is_agent(index, from, at, throughout: true) {
      expect spared_at <= at
    }

    if @kernel.parent_of(index, at) is some(parent) and @spared_at(parent) <= from {
      expect spared_at <= at
    }
  }
}

fn Run.expect_exit_code(self) {
  plan = @kernel.actors[0].plan
  code = @outcome.exit_code()
  if plan.exits_at <= @due { expect code == plan.code }

  if plan.exits_at > @due + moment {
    expect code == if @due < deadline { 130 } else { 124 }
  }
}

fn Run.expect_preserved_status(self) {
  command = @kernel.actors[0]
  code = @outcome.exit_code(preserve_status: true)
  if @outcome.exit_code() != 124 or not command.is_status_told {
    expect code == @outcome.exit_code()
    return
  }

  match command.status {
    :exited(0) => expect code == 124
    :exited(own) => expect code == own
    :killed(number) => expect code == 128 + number
  }
}

fn World.expect_every_rule(self) {
  run = @run()
  expect not run.kernel.has_hit_stranger
  expect run.outcome.was_told_to_stop == (run.kernel.interrupts_at.size < @interrupts.size)
  run.expect_steps_on_time()
  run.expect_exit_code()
  run.expect_preserved_status()
  for index, actor in run.kernel.actors {
    run.expect_fair_report(index)
    run.expect_rightly_spared(index)
    run.expect_no_head_start(index)
    run.expect_no_hangup(index)
    run.expect_unseen_hold(index)
    if actor.plan.reaction is not :is_protected {
      run.expect_reached(index)
      run.expect_woken(index)
    }
  }
}

test "every rule holds, by the kernel's own record" (world: World) { world.expect_every_rule() }

// Few worlds have a command that ends in time and leaves a daemon, so this one is given both.
test "every rule holds beside a daemon" (world: World, ends: Time, others: Lives) {
  command = Life { ..world.lives[0], exits: Time { ..ends, quarters: ends.quarters % 4 } }
  daemon = Life { ..others[0], parent: 0, born: none, is_agent: true }
  var lives: List<Life> = [command, daemon]
  lives.extend(world.lives[1..].first_items(3))
  World { ..world, lives, spares: true }.expect_every_rule()
}

// Few worlds have stopped jobs in another session, so this one starts with a shell and such a job.
test "every rule holds under a shell with job control" (world: World, job: Life) {
  shell = Life { ..world.lives[0], starts_session: true, exits: none, hidden: none }
  stops = Time { quarters: 0, is_just_after: false }
  var lives: List<Life> = [
    shell,
    Life { ..job, born: none, stops, is_daemon: false, leaves_group: true, starts_session: false },
  ]
  lives.extend(world.lives[1..].first_items(3))
  World { ..world, lives }.expect_every_rule()
}
