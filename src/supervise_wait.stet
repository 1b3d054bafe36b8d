// Watches the family until the ladder is due, and through each grace period.
part of supervise

const interval_before_deadline = 100ms
const interval_during_grace = 10ms

// A large process takes a while to die, and shouldn't be reported as having survived KILL.
const least_wait_after_kill = 5s

// Sleeps until the next look is due. A slow look lengthens the interval, so that watching takes
// at most a tenth of a core on a machine with many processes.
// Returns the signal that told the wrapper to stop, if one came.
fn Watch.sleep(
  edit self,
  look_began: Duration,
  interval: Duration,
  until: Duration,
) -> SignalKind? {
  // It never sleeps past `until`.
  claim before Host.sleep(length) { last Host.now returned now and now + length <= until }
  claim Host.sleep.calls.size <= 1

  claim every Host.sleep(_) returned answer {
    if answer is :interrupted(kind) { result == kind }
  }

  now = Host.now()
  if now >= until { return none }
  length = min(max(interval, (now - look_began) * 9), until - now)
  :interrupted(kind) = Host.sleep(length) else return none
  @was_told_to_stop = true
  kind
}

// Returns when the ladder is to start, unless the wrapper is told to stop first.
fn due_time(family: Family, deadline: Duration, linger: Linger?) -> Duration {
  claim result <= deadline
  claim if linger is some(length)
      and family.members[0].end is some(end)
      and end.status is not none {
    result == min(deadline, end.at + length)
  } else {
    result == deadline
  }

  if family.command_ended_at() is some(ended_at) and linger is some(length) {
    return min(deadline, ended_at + length)
  }

  deadline
}

// Returns the reason to start the ladder, or none if the family was gone in time.
fn Watch.wait_for_trigger(edit self, deadline: Duration, leftovers: Leftovers) -> Trigger? {
  // It only goes round again after a sleep. There's none once the clock has shown the deadline or
  // the time that the last one was to end at the latest, or the wrapper has been told to stop.
  claim before refresh(_, _) { refresh.calls.size == Watch.sleep.calls.size }
  claim before Watch.sleep(_, _, _, until) {
    until <= deadline
      and Host.sleep never returned :interrupted(_)
      and last Host.now returned now
      and now < deadline
  }

  claim before Watch.sleep(_, _, _, _) {
    if Watch.sleep called {
      last Watch.sleep(_, _, _, until) returned _ and last Host.now returned now and now < until
    }
  }

  // The time to end at is worked out anew after each look.
  claim before due_time(current, _, _) { is_true_record(old @family, current) }
  claim before Watch.sleep(_, _, _, until) {
    last due_time(_, limit, linger) returned due
      and due == until
      and limit == deadline
      and linger == leftovers.linger
  }

  claim before Watch.sleep(_, _, _, _) { due_time.calls.size == Watch.sleep.calls.size + 1 }

  // The leftovers get all of their time, and a tie goes to the deadline.
  claim match result?.cause {
    some(:deadline) => any Host.now() returned now { now >= deadline }
    some(:linger) => has_lingered(@family, leftovers, deadline)
    some(:interrupt(kind)) => Host.sleep returned :interrupted(kind)
    none => true
  }

  claim before refresh(_, phase) {
    phase is :before_ladder(names) and names == leftovers.names_to_spare
  }

  claim before Host.title(_) { has_command_ended(old @family) }
  claim needs_a_match(old @family, @family, leftovers.names_to_spare)

  claim (result is none) == @family.is_gone()
  claim is_true_record(old @family, @family)
  claim keeps_to_kin(old @family, @family)
  claim honors_sparing(old @family, @family)

  var interrupt: SignalKind? = none, due = deadline
  loop {
    invariant is_true_record(old @family, @family)
    invariant honors_sparing(old @family, @family)
    invariant if interrupt is some(kind) { Host.sleep returned :interrupted(kind) }
    invariant if interrupt is none { Host.sleep never returned :interrupted(_) }
    invariant needs_a_match(old @family, @family, leftovers.names_to_spare)
    invariant if Watch.sleep called { last Watch.sleep(_, _, _, until) returned _ and until == due }
    invariant due == deadline or due == due_time(@family, deadline, leftovers.linger)

    now = Host.now()
    refresh(edit @family, :before_ladder(leftovers.names_to_spare))
    if @family.is_gone() { return none }
    if interrupt is some(kind) { return Trigger { at: now, cause: :interrupt(kind) } }
    if now >= due {
      if due == deadline { return Trigger { at: deadline, cause: :deadline } }
      return Trigger { at: Host.now(), cause: :linger }
    }

    // The look that finds the command's end may have begun before it, and missed its last children.
    // So even a linger of 0s only counts from the next look.
    due = due_time(@family, deadline, leftovers.linger)
    interrupt = @sleep(now, interval_before_deadline, due)
  }
}

// Returns false if the family was gone before the grace period ran out.
fn Watch.wait_out_grace(edit self, number: Int, step: Step, began: Duration) -> Bool {
  // It only goes round again after a sleep. Each needs a new reading of the clock that's before the
  // end of the grace period.
  claim before refresh(_, _) { refresh.calls.size == Watch.sleep.calls.size }
  claim before Watch.sleep(_, _, _, until) {
    until == began + grace_of(step)
      and has_read_time_before(until)
      and after Watch.sleep(_, _, _, _) returned _ { has_read_time_before(until) }
  }

  // Each look that finds anyone is acted on before the next sleep, or the end of the step.
  claim before Watch.sleep(_, _, _, _) { has_acted_on_each_look(step) }
  claim if result { has_acted_on_each_look(step) }

  claim Host.title never called
  claim if has_spared_nobody(old @family) { has_spared_nobody(@family) }

  claim is_true_record(old @family, @family)
  claim keeps_to_kin(old @family, @family)
  claim honors_sparing(old @family, @family)

  is_kill = step.signal is :kill
  until = began + if is_kill { max(step.grace, least_wait_after_kill) } else { step.grace }
  loop {
    invariant is_true_record(old @family, @family)
    invariant honors_sparing(old @family, @family)
    invariant if has_spared_nobody(old @family) { has_spared_nobody(@family) }

    now = Host.now()
    refresh(edit @family, :during_ladder)
    if @family.is_gone() { return false }

    // A newcomer may be doing the cleanup, so only KILL is passed on to it.
    if is_kill { kill_newcomers(edit @family, number) } else { wake_stopped(edit @family, number) }

    if now >= until { return true }

    // Telling the wrapper to stop mustn't shorten the grace period.
    _ = @sleep(now, interval_during_grace, until)
  }
}
