// Watches a command until its deadline, and then climbs the ladder while any of its family remains.
import unix { SignalKind }
import ./family { Family }
import ./host { Host }
import ./kin { Kin }
import ./ladder { Ladder, Step }
import ./lineage
import ./member { Member, Signal }
import ./process { Id, Status }

part supervise_hold, supervise_terms

const timed_out_code: u8 = 124  // This is what timeout(1) uses.

const interval_before_deadline = 100ms
const interval_during_grace = 10ms

// A large process takes a while to die, and shouldn't be reported as having survived KILL.
const least_wait_after_kill = 5s

pub data TakenStep { number: Int, step: Step, at: Duration }

pub type Linger = Duration where it >= 0s

// What becomes of the processes that the command leaves behind when it ends.
pub data Leftovers { linger: Linger? = none, names_to_spare: List<Text> = [] }

// The ladder starts at the deadline, or sooner if the leftovers' time runs out or a signal tells
// the wrapper itself to stop.
pub type Cause = deadline | linger | interrupt(SignalKind)
pub data Trigger { at: Duration, cause: Cause }

pub fn Trigger.interrupt(self) -> SignalKind? {
  if @cause is :interrupt(kind) { kind } else { none }
}

pub data Outcome {
  family: Family,
  trigger: Trigger?,
  steps: List<TakenStep>,
  ended_at: Duration,
  was_told_to_stop: Bool,  // That may have been too late to start the ladder.
}

// Whether the command died of INT under a ladder that no signal to the wrapper had started.
pub spec fn Outcome.is_overdue_death_by_int(self) -> Bool {
  @family.members.first() is some(command)
    and command.status() == :killed(2)
    and command.own_status() is none
    and @trigger?.interrupt() is none
}

// With `preserve_status`, an overdue command's own status takes the place of 124, unless it's 0.
pub fn Outcome.exit_code(self, preserve_status: Bool = false) -> u8 {
  spec command = @family.members[0]

  // A command that no signal reached keeps its own status.
  claim if command.received.is_empty() and command.refused.is_empty() {
    match command.status() {
      some(:exited(code)) => result == code
      some(:killed(number)) => result == 128 + number
      none => true
    }
  }

  // A command that had to be stopped never looks like a success.
  claim if result == 0 {
    command.status() == :exited(0)
      and command.refused.is_empty()
      and every signal in command.received { signal.kind is :kill }
  }

  // Its exit code is then that of the signal that told the wrapper to stop, or else 124, unless it
  // has a failing status that's to be preserved.
  claim if command.end is none
      or not command.refused.is_empty()
      or command.received.any(
        signal => signal.kind is not :kill or command.status() == :killed(9)
      ) {
    match (@trigger?.cause, command.status()) {
      (some(:interrupt(kind)), _) => result == 128 + kind.number
      (_, some(:exited(code))) if preserve_status and code != 0 => result == code
      (_, some(:killed(number))) if preserve_status => result == 128 + number
      else => result == 124
    }
  }

  // There are just four ways to get the code of Ctrl-C.
  claim if result == 130 {
    command.status() == :exited(130)
      or command.own_status() == :killed(2)
      or @trigger?.cause == :interrupt(:int)
      or preserve_status and @is_overdue_death_by_int()
  }

  if @family.command().own_status() is some(status) { return status.exit_code() }
  if @trigger?.interrupt() is some(kind) { return kind.exit_code() }
  if preserve_status and @family.command().status() is some(status) and status != :exited(0) {
    return status.exit_code()
  }

  timed_out_code
}

fn spare_if_matching(edit member: Member, names: [Text], at: Duration) {
  spec was = old member
  claim if was.remains() { Host.title(was.id) called }

  // It's spared just if it remains, and the kernel gives it a title that matches.
  claim if was.remains()
      and (any Host.title(id) returned :ok(some(title)) { id == was.id and title.matches(names) }) {
    member.is_spared_form_of(was)
  } else {
    member == was
  }

  claim every Member.spare(spared, _) returned _ { spared.id == was.id and member.is_spared() }

  if not member.remains() { return }
  :ok(found) = Host.title(member.id) else panic("nothing cancels a run")
  if found is some(title) and title.matches(names) {
    member.note_name(title.name)  // It may have taken that name since the look.
    member.spare(at)
  }
}

fn spare_matches(edit family: Family, names: [Text], at: Duration) {
  claim family.is_spared_form_of(old family)
  claim every member in family.members {
    if member.remains() { Host.title(member.id) called }
  }

  claim every Host.title(id) returned answer {
    if answer is :ok(some(title)) and title.matches(names) { family.has_spared(id) }
  }

  claim needs_a_match(old family, family, names)
  claim honors_sparing(old family, family)

  for edit member in family.members { spare_if_matching(edit member, names, at) }
}

// Once the command has ended, this spares each process that matches one of the names.
fn refresh(edit family: Family, is_before_ladder: Bool, names: [Text]) {
  claim last Host.look returned :ok(look)
    and any Family.observe(_, observed) returned _ { identical(observed, look) }

  // Names are matched just when the command has ended, and then against everyone who remains.
  claim before Host.title(_) { not names.is_empty() and has_command_ended(old family) }
  claim if not names.is_empty() and family.command_ended_at() is not none {
    every member in family.members {
      if member.remains() { Host.title(member.id) called }
    }
  }

  claim every Host.title(id) returned answer {
    if answer is :ok(some(title)) and title.matches(names) { family.has_spared(id) }
  }

  claim needs_a_match(old family, family, names)

  // Then the descendants of all who are spared are spared too.
  claim last Host.look returned :ok(look)
    and last Family.spare_descendants(_, given) returned _
    and identical(given, look)
  claim before Family.observe(_, _) {
    spare_matches never called and Family.spare_descendants never called
  }

  claim before spare_matches(_, _, _) { Family.spare_descendants never called }

  // The family is only gone if the kernel says that the supervisor has no child that isn't spared.
  claim if family.is_gone() {
    (last Host.look returned :ok(look) and not look.has_children)
      or last Host.has_other_children(known) returned :ok(false)
        and every id in known { family.has_spared(id) }
  }

  claim is_true_record(old family, family)
  claim keeps_to_kin(old family, family)
  claim honors_sparing(old family, family)

  :ok(look) = Host.look(family.live_ids()) else panic("nothing cancels a run")
  family.observe(look)
  if not names.is_empty() and family.command_ended_at() is not none {
    spare_matches(edit family, names, look.at)
  }

  family.spare_descendants(look)
  family.forget_finished(look, is_before_ladder)

  // A look can miss a process that keeps forking, so only the kernel can say that none is left.
  if family.has_remaining_member() { return }
  spared = family.live_ids()
  if not spared.is_empty() and Host.has_other_children(spared) is :ok(false) {
    family.note_only_spared_children()
  }
}

// Sleeps until the next look is due. A slow look lengthens the interval, so that watching takes
// at most a tenth of a core on a machine with many processes.
// Returns the signal that told the wrapper to stop, if one came.
fn sleep_until_next_look(look_began: Duration, interval: Duration, until: Duration) -> SignalKind? {
  // It never sleeps past `until`.
  claim before Host.sleep(length) { last Host.now returned now and now + length <= until }
  claim Host.sleep.calls.size <= 1

  claim every Host.sleep(_) returned answer {
    if answer is :interrupted(kind) { result == kind }
  }

  now = Host.now()
  if now >= until { return none }
  length = min(max(interval, (now - look_began) * 9), until - now)
  if Host.sleep(length) is :interrupted(kind) { kind } else { none }
}

// Returns when the ladder is to start, unless the wrapper is told to stop first.
fn due_time(family: Family, deadline: Duration, linger: Linger?) -> Duration {
  claim result <= deadline
  claim if linger is some(length)
      and family.members[0].end is some(end)
      and end.status is not none {
    result == min(deadline, end.at + length)
  } else {
    result == deadline
  }

  if family.command_ended_at() is some(ended_at) and linger is some(length) {
    return min(deadline, ended_at + length)
  }

  deadline
}

// Returns the reason to start the ladder, or none if the family was gone in time.
fn wait_for_trigger(
  edit family: Family,
  deadline: Duration,
  leftovers: Leftovers,
  edit was_told_to_stop: Bool,
) -> Trigger? {
  // It only goes round again after a sleep. There's none once the clock has shown the deadline or
  // the time that the last one was to end at the latest, or the wrapper has been told to stop.
  claim before refresh(_, _, _) { refresh.calls.size == sleep_until_next_look.calls.size }
  claim before sleep_until_next_look(_, _, until) {
    until <= deadline
      and Host.sleep never returned :interrupted(_)
      and last Host.now returned now
      and now < deadline
  }

  claim before sleep_until_next_look(_, _, _) {
    if sleep_until_next_look called {
      last sleep_until_next_look(_, _, until) returned _
        and last Host.now returned now
        and now < until
    }
  }

  // The time to end at is worked out anew after each look.
  claim before due_time(current, _, _) { is_true_record(old family, current) }
  claim before sleep_until_next_look(_, _, until) {
    last due_time(_, limit, linger) returned due
      and due == until
      and limit == deadline
      and linger == leftovers.linger
  }

  claim before sleep_until_next_look(_, _, _) {
    due_time.calls.size == sleep_until_next_look.calls.size + 1
  }

  // The leftovers get all of their time, and a tie goes to the deadline.
  claim match result?.cause {
    some(:deadline) => any Host.now() returned now { now >= deadline }
    some(:linger) => has_lingered(family, leftovers, deadline)
    some(:interrupt(kind)) => Host.sleep returned :interrupted(kind)
    none => true
  }

  claim before refresh(_, _, names) { names == leftovers.names_to_spare }
  claim before Host.title(_) { has_command_ended(old family) }
  claim needs_a_match(old family, family, leftovers.names_to_spare)

  claim (result is none) == family.is_gone()
  claim is_true_record(old family, family)
  claim keeps_to_kin(old family, family)
  claim honors_sparing(old family, family)

  var interrupt: SignalKind? = none, due = deadline
  loop {
    invariant is_true_record(old family, family)
    invariant keeps_to_kin(old family, family)
    invariant honors_sparing(old family, family)
    invariant if interrupt is some(kind) { Host.sleep returned :interrupted(kind) }
    invariant if interrupt is none { Host.sleep never returned :interrupted(_) }
    invariant needs_a_match(old family, family, leftovers.names_to_spare)
    invariant due <= deadline
    invariant if sleep_until_next_look called {
      last sleep_until_next_look(_, _, until) returned _ and until == due
    }

    invariant due == deadline or due == due_time(family, deadline, leftovers.linger)

    now = Host.now()
    refresh(edit family, is_before_ladder: true, leftovers.names_to_spare)
    if family.is_gone() { return none }
    if interrupt is some(kind) { return Trigger { at: now, cause: :interrupt(kind) } }
    if now >= due {
      if due == deadline { return Trigger { at: deadline, cause: :deadline } }
      return Trigger { at: Host.now(), cause: :linger }
    }

    // The look that finds the command's end may have begun before it, and missed its last children.
    // So even a linger of 0s only counts from the next look.
    due = due_time(family, deadline, leftovers.linger)
    interrupt = sleep_until_next_look(now, interval_before_deadline, due)
    if interrupt is not none { was_told_to_stop = true }
  }
}

// Gives the signal to a member that remains, unless it has had this step already.
fn send(edit member: Member, signal: Signal) {
  claim before Host.signal(target, _) { target == (old member).id and (old member).remains() }

  // A signal is recorded as received just when the kernel has delivered it, and likewise refused.
  spec was = old member
  claim member.id == was.id and member.end == was.end and member.is_stopped == was.is_stopped
  claim member.spared_at == was.spared_at
  claim member.received
    == if Host.signal(was.id, signal.kind) returned :delivered {
      was.received + [signal]
    } else {
      was.received
    }

  claim member.refused
    == if Host.signal(was.id, signal.kind) returned :refused {
      was.refused + [signal]
    } else {
      was.refused
    }

  if not member.is_due(signal.step) { return }
  match Host.signal(member.id, signal.kind) {
    :delivered => member.received.push(signal)
    :refused => member.refused.push(signal)
    :gone => {}  // It has exited already, so this signal had no part in that.
    else => panic("nothing cancels a run")
  }
}

// Gives the signal to all who are due it, children first.
fn send_in_order(edit family: Family, signal: Signal) {
  claim has_tried_on_all_due(old family, signal.step, signal.kind)
  claim before Host.signal(_, kind) { kind == signal.kind }

  // Nothing changes but who has had it.
  claim family.members.size == (old family).members.size
  claim every index, was in old family.members {
    now = family.members[index]
    now.id == was.id
      and now.is_stopped == was.is_stopped
      and now.spared_at == was.spared_at
      and if now.is_due(signal.step) { was.is_due(signal.step) }
  }

  claim is_true_record(old family, family)
  claim keeps_to_kin(old family, family)
  claim never_signals_spared(old family), family.spares_same_as(old family)

  order = lineage.children_first(family.members)
  for done, index in order {
    invariant family.members.size == (old family).members.size
    invariant every other, was in old family.members {
      now = family.members[other]
      now.id == was.id
        and now.is_stopped == was.is_stopped
        and now.spared_at == was.spared_at
        and now.end == was.end
        and (now == was or was.is_due(signal.step) and Host.signal(was.id, signal.kind) called)
    }

    invariant every earlier in order[..done] {
      was = (old family).members[earlier]
      if was.is_due(signal.step) { Host.signal(was.id, signal.kind) called }
    }

    send(edit family.members[index], signal)
  }

  prove every index in 0..family.members.size { order.has(index) }
}

// A stopped process can't act on any signal but KILL. One that keeps stopping, as it does if it
// reads the terminal from the background, is woken each time, but that's noted once for each step.
// Those in `held` are let go too, which isn't noted.
fn wake_stopped(edit family: Family, number: Int, held: Set<Id>) {
  claim has_woken_all(old family)
  claim every member in old family.members {
    if held.has(member.id) and not member.is_spared() { Host.signal(member.id, :cont) called }
  }

  claim before Host.signal(target, _) {
    (old family).members.any(member => member.id == target and member.is_stopped)
      or held.has(target)
  }

  claim is_true_record(old family, family)
  claim keeps_to_kin(old family, family)
  claim never_signals_spared(old family), family.spares_same_as(old family)

  wake = Signal { step: number, kind: :cont, at: Host.now() }
  for index in lineage.children_first(family.members) {
    edit member = family.members[index]
    if member.is_spared() or not (member.is_stopped or held.has(member.id)) { continue }
    if Host.signal(member.id, :cont) is :delivered
        and member.is_stopped
        and member.wakes.last()?.step != number {
      member.wakes.push(wake)
    }
  }
}

// Gives the signal to all who are due it, in such a way that none can act on another's end first.
fn send_to_all(edit family: Family, number: Int, kind: SignalKind) {
  // Everyone is held before anyone gets the signal, and has had it before anyone is woken.
  claim before send(_, _) { hold returned _ and wake_stopped never called }
  claim before hold(_, step, given) { send never called and step == number and given == kind }
  claim has_tried_on_all_due(old family, number, kind), has_tried_on_all_due(family, number, kind)
  claim before Host.signal(_, sent) { sent == kind or sent is :stop | :cont }
  claim if kind is :kill { wake_stopped never called } else { has_woken_all(old family) }

  // Nobody is left stopped.
  claim after hold(_, _, _) returned held {
    every id in held { Host.signal(id, :cont) called }
  }

  claim every member in old family.members { family.has(member.id) }
  claim is_true_record(old family, family)
  claim keeps_to_kin(old family, family)
  claim never_signals_spared(old family), family.spares_same_as(old family)

  held = hold(edit family, number, kind)
  send_in_order(edit family, Signal { step: number, kind, at: Host.now() })
  prove every id in held {
    any member in family.members { member.id == id and not member.is_spared() }
  }

  match kind {
    // This only reaches one for which the kernel allowed STOP, but refused KILL.
    :kill => release(family, held)
    :cont => wake_stopped(edit family, number, held: Set())  // The step has let them go.
    else => wake_stopped(edit family, number, held)
  }
}

// Returns the time at which the step's grace period begins, which is after its last signal.
fn send_step(edit family: Family, number: Int, step: Step) -> Duration {
  // Nobody who remains is left out.
  claim every member in old family.members {
    if member.remains() and not member.has_had(number) {
      Host.signal(member.id, step.signal) called
    }
  }

  // Then those that are stopped are woken, unless it was KILL.
  claim if step.signal is :kill { wake_stopped never called } else { has_woken_all(old family) }
  claim before send(_, _) { wake_stopped never called }

  claim is_true_record(old family, family)
  claim keeps_to_kin(old family, family)
  claim never_signals_spared(old family), family.spares_same_as(old family)
  claim last Host.now returned result
  claim after Host.signal(_, _) returned _ { Host.now called }

  send_to_all(edit family, number, step.signal)
  Host.now()
}

// A process that keeps forking and exiting has a new pid before any look is over. So this also asks
// for the latest orphans, and signals them at once.
fn kill_newcomers(edit family: Family, number: Int) {
  claim last Host.new_orphans returned :ok(orphans)
    and every orphan in orphans { family.has(orphan.id) }
  claim every member in family.members {
    if member.remains() and not member.has_had(number) { Host.signal(member.id, :kill) called }
  }

  claim is_true_record(old family, family)
  claim keeps_to_kin(old family, family)
  claim never_signals_spared(old family), family.spares_same_as(old family)

  :ok(orphans) = Host.new_orphans(family.live_pids()) else panic("nothing cancels a run")
  family.add_newcomers(orphans)
  send_to_all(edit family, number, :kill)
}

// Returns false if the family was gone before the grace period ran out.
fn wait_out_grace(
  edit family: Family,
  number: Int,
  step: Step,
  began: Duration,
  edit was_told_to_stop: Bool,
) -> Bool {
  // It only goes round again after a sleep. Each needs a new reading of the clock that's before the
  // end of the grace period.
  claim before refresh(_, _, _) { refresh.calls.size == sleep_until_next_look.calls.size }
  claim before sleep_until_next_look(_, _, until) {
    until == began + grace_of(step)
      and has_read_time_before(until)
      and after sleep_until_next_look(_, _, _) returned _ { has_read_time_before(until) }
  }

  // Each look that finds anyone is acted on before the next sleep, or the end of the step.
  claim before sleep_until_next_look(_, _, _) { has_acted_on_each_look(step) }
  claim if result { has_acted_on_each_look(step) }

  claim Host.title never called
  claim if has_spared_nobody(old family) { has_spared_nobody(family) }

  claim is_true_record(old family, family)
  claim keeps_to_kin(old family, family)
  claim honors_sparing(old family, family)

  is_kill = step.signal is :kill
  until = began + if is_kill { max(step.grace, least_wait_after_kill) } else { step.grace }
  loop {
    invariant is_true_record(old family, family)
    invariant keeps_to_kin(old family, family)
    invariant honors_sparing(old family, family)
    invariant if has_spared_nobody(old family) { has_spared_nobody(family) }

    now = Host.now()
    refresh(edit family, is_before_ladder: false, names: [])  // It's too late to match now.
    if family.is_gone() { return false }

    // A newcomer may be doing the cleanup, so only KILL is passed on to it.
    if is_kill {
      kill_newcomers(edit family, number)
    } else {
      wake_stopped(edit family, number, held: Set())
    }

    if now >= until { return true }

    // Telling the wrapper to stop mustn't shorten the grace period.
    if sleep_until_next_look(now, interval_during_grace, until) is not none {
      was_told_to_stop = true
    }
  }
}

// Returns whether anything remains after this step.
fn take_step(edit family: Family, number: Int, step: Step, edit was_told_to_stop: Bool) -> Bool {
  claim before Host.signal(_, kind) { kind == step.signal or kind is :stop | :cont }
  claim send_step.calls.size == 1 and wait_out_grace.calls.size == 1
  claim before wait_out_grace(_, _, waited, began, _) {
    waited == step and last send_step returned began
  }

  claim result == not family.is_gone()
  claim Host.title never called
  claim if has_spared_nobody(old family) { has_spared_nobody(family) }
  claim is_true_record(old family, family)
  claim keeps_to_kin(old family, family)
  claim honors_sparing(old family, family)

  // While anything remains, the step lasts until the clock has shown the end of its grace period.
  claim if result {
    after send_step(_, _, _) returned began {
      any Host.now() returned now { now >= began + grace_of(step) }
    }
  }

  began = send_step(edit family, number, step)
  wait_out_grace(edit family, number, step, began, edit was_told_to_stop)
}

pub fn run(
  take family: Family,
  deadline: Duration,
  ladder: Ladder,
  leftovers: Leftovers,
) -> Outcome {
  claim never uses Host.signal except [take_step]

  // Nothing is signaled before the deadline, unless the wrapper was told to stop, or the command
  // has ended and its leftovers have had their time.
  claim before take_step(current, _, _, _) {
    Host.sleep returned :interrupted(_)
      or (any Host.now() returned now { now >= deadline })
      or is_true_record(old family, current) and has_lingered(current, leftovers, deadline)
  }

  // The steps are taken in order, and none is skipped or repeated.
  claim before take_step(_, number, step, _) {
    number == take_step.calls.size + 1 and number <= ladder.size and step == ladder[number - 1]
  }

  // The run waits for nothing but the deadline, the steps' grace periods, and those that it holds.
  claim never uses Host.wait_for_stop except [hold]
  claim never uses Host.survey except [hold]
  claim never uses hold except [send_to_all]
  claim never uses Host.sleep except [sleep_until_next_look]
  claim never uses Host.look except [refresh]
  claim never uses sleep_until_next_look except [wait_for_trigger, wait_out_grace]
  claim never uses refresh except [wait_for_trigger, wait_out_grace]
  claim never uses wait_out_grace except [take_step]
  claim before wait_for_trigger(_, until, given, _) {
    until == deadline and given == leftovers and wait_for_trigger never called
  }

  // The run only ends when the family is gone, or the ladder is used up.
  claim result.family.is_gone() or take_step.calls.size == ladder.size

  // Nobody is spared unless a process matched, after the command's end and before the ladder.
  claim never uses Member.spare except [spare_if_matching, Family.spare_descendants]
  claim before Host.title(_) { take_step never called and has_command_ended(old family) }
  claim needs_a_match(old family, result.family, leftovers.names_to_spare)

  claim keeps_to_kin(old family, result.family)
  claim honors_sparing(old family, result.family)

  // What the exit code is worked out from is what the kernel said.
  claim is_true_record(old family, result.family)
  claim if result.trigger?.interrupt() is some(kind) { Host.sleep returned :interrupted(kind) }

  var steps = List<TakenStep>(), was_told_to_stop = false
  trigger = wait_for_trigger(edit family, deadline, leftovers, edit was_told_to_stop)
  if trigger is not none {
    for index, step in ladder {
      invariant is_true_record(old family, family)
      invariant keeps_to_kin(old family, family)
      invariant honors_sparing(old family, family)
      invariant needs_a_match(old family, family, leftovers.names_to_spare)
      invariant if trigger?.cause == :linger { has_lingered(family, leftovers, deadline) }

      number = index + 1
      steps.push(TakenStep { number, step, at: Host.now() })
      if not take_step(edit family, number, step, edit was_told_to_stop) { break }
    }
  }

  Outcome { family, trigger, steps, ended_at: Host.now(), was_told_to_stop }
}
