// Checks every rule on generated worlds, by the simulated kernel's own record of each run.
import ./simulated { Call, moment }
import ./worlds { Life, Lives, Run, Time, World, deadline }

// This is time enough to hold the family, with a survey for each generation of newcomers.
const time_to_hold = 5ms

// Returns the index of the step that was under way at that time. A ladder may repeat a signal, so
// the signal alone doesn't tell.
fn Run.step_at(self, at: Duration) -> Int {
  @outcome.steps.find_last_where(step => step.at <= at) else panic("a signal came before any step")
}

fn Run.end_of_step(self, step: Int) -> Duration {
  @outcome.steps.get(step + 1)?.at else @outcome.ended_at
}

// Returns the ladder's signals that reached this actor, without the STOPs and CONTs that held and
// woke it.
fn Run.signals_to(self, index: Int) -> List<Call> {
  @kernel.delivered.filter(
    call => call.pid == simulated.command + index and call.kind is not :stop | :cont
  )
}

// This is the supervisor's own word, which expect_rightly_spared checks.
fn Run.spared_at(self, index: Int) -> Duration {
  pid = simulated.command + index
  @outcome.family.members.first_where(member => member.id.pid == pid)?.spared_at else forever
}

// Returns whether this actor is spared, or is below one that is, or only comes of one after the
// run.
fn Run.is_excused(self, index: Int, at: Duration) -> Bool {
  if @spared_at(index) <= at { return true }
  plan = @kernel.actors[index].plan
  is_tied = plan.born_at > @outcome.ended_at or @kernel.parent_of(index, at) is not none
  index > 0 and is_tied and @is_excused(plan.parent, at)
}

fn Run.does_anyone_remain(self, at: Duration) -> Bool {
  for index, actor in @kernel.actors {
    if actor.is_alive(at) and not @is_excused(index, min(at, @outcome.ended_at)) { return true }
  }

  false
}

// Returns whether the supervisor could have followed this actor's line of descent all that while.
fn Run.is_in_sight(self, index: Int, from: Duration, until: Duration) -> Bool {
  plan = @kernel.actors[index].plan
  plan.born_at <= from
    and (until < plan.hidden_from or plan.hidden_until <= from)
    and (index == 0 or @is_in_sight(plan.parent, from, until))
}

// Returns when the supervisor could first know that it needn't wait for this actor.
fn Run.remains_until(self, index: Int) -> Duration {
  actor = @kernel.actors[index]
  if not actor.is_born { return 0s }

  // A hidden zombie can't be told from a live process, and a spared parent may never reap it.
  var ends_at = actor.ends_at
  if @kernel.parent_of(index, ends_at) is some(parent)
      and @spared_at(parent) < forever
      and not @kernel.actors[parent].plan.reaps_children
      and actor.plan.hidden_from <= ends_at + 100ms + moment {
    ends_at = max(ends_at, min(actor.plan.hidden_until, @kernel.actors[parent].ends_at))
  }

  min(ends_at, @spared_at(index))
}

fn Run.expect_steps_on_time(self) {
  expect @kernel.delivered.all(call => call.at >= @due)
  if @does_anyone_remain(@due + moment) { expect @outcome.steps[0].at <= @due + moment }
  expect @outcome.steps.map(taken => taken.step) == @steps.first_items(@outcome.steps.size)

  // Each signal comes at least the grace periods between them after any of an earlier step.
  sent = @kernel.delivered.filter(call => call.kind is not :stop | :cont)
  for call in sent {
    earlier = @step_at(call.at)
    expect call.kind == @steps[earlier].signal
    for next in sent {
      later = @step_at(next.at)
      if earlier < later {
        expect (next.at - call.at).micros()
          >= @steps[earlier..later].sum(step => step.grace.micros())
      }
    }
  }

  // A step is over as soon as its grace period is, and no sooner while anyone remains.
  for index, taken in @outcome.steps {
    grace = if taken.step.signal is :kill { 5s } else { taken.step.grace }
    length = @end_of_step(index) - taken.at
    expect length <= time_to_hold + grace + moment
    if @does_anyone_remain(@end_of_step(index)) { expect length >= grace }
  }

  // The run ends when the ladder is used up, or within two looks of the last process's end, or
  // of its being spared.
  if @does_anyone_remain(@outcome.ended_at) { expect @outcome.steps.size == @steps.size }
  last_ends = List.filled_by(@kernel.actors.size, index => @remains_until(index))
  expect last_ends.any(at => at + 200ms + moment > @outcome.ended_at)
}

fn Run.expect_reached(self, index: Int) {
  actor = @kernel.actors[index]
  got = @signals_to(index)
  for step, taken in @outcome.steps {
    count = got.count(call => @step_at(call.at) == step)
    expect count <= 1

    // One that was seen at the start is followed even if it's hidden later.
    was_found = @is_in_sight(index, 0s, moment) or @is_in_sight(index, taken.at - moment, taken.at)
    if was_found and actor.is_alive(taken.at + moment) and @spared_at(index) > taken.at {
      expect count == 1
    }
  }

  if @spared_at(index) <= @outcome.ended_at { return }

  if actor.is_alive(@outcome.ended_at) and got.last() is some(last) {
    expect last.kind != :kill and @outcome.ended_at - last.at >= @steps[@step_at(last.at)].grace
  }

  // KILL also goes to one that's born, or comes into sight, during its grace period.
  if @steps.last()?.signal == :kill
      and @is_in_sight(index, @outcome.ended_at - 20ms, @outcome.ended_at) {
    expect not actor.is_alive(@outcome.ended_at)
  }
}

fn Run.expect_woken(self, index: Int) {
  actor = @kernel.actors[index]
  wakes = @kernel.delivered.filter(
    call => call.pid == simulated.command + index and call.kind == :cont and not call.is_for_hold
  )
  expect wakes.all(wake => wake.at >= actor.plan.stops_at)
  for step, taken in @outcome.steps {
    // The supervisor looks just before a step, and every 10 ms during its grace period.
    stopped_at = max(max(actor.plan.stops_at, actor.plan.born_at), taken.at - moment)
    if taken.step.signal is :kill or stopped_at > @end_of_step(step) - moment { continue }
    limit = min(stopped_at + 10ms + moment, @end_of_step(step))
    if actor.is_alive(limit)
        and @spared_at(index) > limit
        and @is_in_sight(index, stopped_at, limit) {
      expect wakes.any(wake => wake.at <= limit)
    }
  }
}

// Whether the supervisor had this actor in sight and within reach as that step began.
fn Run.is_within_reach(self, index: Int, step: Int) -> Bool {
  at = @outcome.steps[step].at
  @kernel.actors[index].plan.reaction is not :is_protected
    and @spared_at(index) == forever
    and @is_in_sight(index, at - moment, at + moment)
}

// Any process may be reading from any other. So from when a step ends one until the others have had
// its signal, none of them may run.
fn Run.expect_no_head_start(self, index: Int) {
  for call in @signals_to(index) {
    step = @step_at(call.at)
    if not @is_within_reach(index, step) { continue }
    for other in @kernel.actors {
      if @outcome.steps[step].at <= other.doomed_at <= other.ends_at < call.at {
        expect [other.ends_at, call.at - 1us].all(at => @kernel.actors[index].is_stopped(at))
      }
    }
  }
}

// No end that the ladder brings about orphans the group of a process that's still stopped, unless
// that has stopped itself since the step began.
fn Run.expect_no_hangup(self, index: Int) {
  actor = @kernel.actors[index]
  for other in @kernel.actors {
    at = other.ends_at
    if other.doomed_at == forever or not actor.is_stopped(at) { continue }
    step = @step_at(at)
    if not @is_within_reach(index, step)
        or actor.plan.stops_at >= @outcome.steps[step].at - moment and actor.plan.stops_at <= at {
      continue
    }

    expect @kernel.is_orphaned(actor.group, at - 1us) or not @kernel.is_orphaned(actor.group, at)
  }
}

// Nobody is left stopped, and no parent within reach runs while its child is held.
fn Run.expect_unseen_hold(self, index: Int) {
  actor = @kernel.actors[index]
  expect not actor.is_held() or not actor.is_alive(@outcome.ended_at)
  for held in actor.holds {
    last = min(held.until, actor.ends_at) - 1us
    if held.from > last { continue }
    expect last - held.from < moment
    for at in [held.from, last] {
      if @kernel.parent_of(index, at) is some(parent) and @is_within_reach(parent, @step_at(at)) {
        expect @kernel.actors[parent].is_stopped(at)
      }
    }
  }
}

fn Run.expect_fair_report(self, index: Int) {
  actor = @kernel.actors[index]
  got = @signals_to(index)
  member = @outcome.family.members.first_where(
    each => each.id.pid == simulated.command + index
  ) else {
    expect got.is_empty()
    return
  }

  expect member.status() == if actor.is_status_told { actor.status } else { none }
  match member.fate() {
    :natural => expect got.is_empty() and not actor.is_alive(@outcome.ended_at)
    :killed_by(step) => {
      expect actor.status == :killed(@steps[step - 1].signal.number)
      expect got.any(call => @step_at(call.at) == step - 1)
    }
    :ended_after(step) => expect @step_at(got[got.size - 1].at) == step - 1
    :spared => expect not actor.is_status_told and @spared_at(index) <= @outcome.ended_at
    :survived => expect @outcome.steps.size == @steps.size
  }
}

// Returns whether this actor had the name all that while, or only at some point in it.
fn Run.is_agent(self, index: Int, from: Duration, until: Duration, throughout: Bool) -> Bool {
  matches = [from, until].map(at => @spares and @kernel.actors[index].name(at) == "agent")
  if throughout { not matches.has(false) } else { matches.has(true) }
}

fn Run.expect_rightly_spared(self, index: Int) {
  actor = @kernel.actors[index]
  spared_at = @spared_at(index)
  ladder_at = @outcome.steps.first()?.at else @outcome.ended_at
  told_at = @kernel.told_of_end_at else forever
  if told_at > ladder_at {
    expect spared_at == forever
    return
  }

  // It's only spared for its name, in time, or for its parent. Then nothing is sent to it.
  if spared_at < forever {
    is_named = told_at <= spared_at <= ladder_at
      and @is_agent(index, spared_at, spared_at + moment, throughout: false)
    is_child =
      @kernel.parent_of(index, spared_at) is some(parent) and @spared_at(parent) <= spared_at
    expect is_named or is_child
    expect @kernel.delivered.all(
      call => call.pid != simulated.command + index or call.at < spared_at
    )
  }

  // The supervisor looks as the command ends, and just before each step and the run's end.
  for at in [told_at + moment, @outcome.ended_at] + @outcome.steps.map(taken => taken.at) {
    from = at - moment
    if not actor.is_alive(at) or not @is_in_sight(index, from, at) { continue }
    if told_at <= from <= ladder_at - moment and @is_agent(index, from, at, throughout: true) {
      expect spared_at <= at
    }

    if @kernel.parent_of(index, at) is some(parent) and @spared_at(parent) <= from {
      expect spared_at <= at
    }
  }
}

fn Run.expect_exit_code(self) {
  plan = @kernel.actors[0].plan
  code = @outcome.exit_code()
  if plan.exits_at <= @due { expect code == plan.code }

  if plan.exits_at > @due + moment {
    expect code == if @due < deadline { 130 } else { 124 }
  }
}

fn Run.expect_preserved_status(self) {
  command = @kernel.actors[0]
  code = @outcome.exit_code(preserve_status: true)
  if @outcome.exit_code() != 124 or not command.is_status_told {
    expect code == @outcome.exit_code()
    return
  }

  match command.status {
    :exited(0) => expect code == 124
    :exited(own) => expect code == own
    :killed(number) => expect code == 128 + number
  }
}

fn World.expect_every_rule(self) {
  run = @run()
  expect not run.kernel.has_hit_stranger
  expect run.outcome.was_told_to_stop == (run.kernel.interrupts_at.size < @interrupts.size)
  run.expect_steps_on_time()
  run.expect_exit_code()
  run.expect_preserved_status()
  for index, actor in run.kernel.actors {
    run.expect_fair_report(index)
    run.expect_rightly_spared(index)
    run.expect_no_head_start(index)
    run.expect_no_hangup(index)
    run.expect_unseen_hold(index)
    if actor.plan.reaction is not :is_protected {
      run.expect_reached(index)
      run.expect_woken(index)
    }
  }
}

test "every rule holds, by the kernel's own record" (world: World) { world.expect_every_rule() }

// Few worlds have a command that ends in time and leaves a daemon, so this one is given both.
test "every rule holds beside a daemon" (world: World, ends: Time, others: Lives) {
  command = Life { ..world.lives[0], exits: Time { ..ends, quarters: ends.quarters % 4 } }
  daemon = Life { ..others[0], parent: 0, born: none, is_agent: true }
  var lives: List<Life> = [command, daemon]
  lives.extend(world.lives[1..].first_items(3))
  World { ..world, lives, spares: true }.expect_every_rule()
}

// Few worlds have stopped jobs in another session, so this one starts with a shell and such a job.
test "every rule holds under a shell with job control" (world: World, job: Life) {
  shell = Life { ..world.lives[0], starts_session: true, exits: none, hidden: none }
  stops = Time { quarters: 0, is_just_after: false }
  var lives: List<Life> = [
    shell,
    Life { ..job, born: none, stops, is_daemon: false, leaves_group: true, starts_session: false },
  ]
  lives.extend(world.lives[1..].first_items(3))
  World { ..world, lives }.expect_every_rule()
}
