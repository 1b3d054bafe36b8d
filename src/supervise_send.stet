// Sends a step's signal to the family, and wakes those who are stopped.
part of supervise

// Gives the signal to a member that remains, unless it has had this step already.
fn send(edit member: Member, signal: Signal) {
  claim before Host.signal(target, _) { target == (old member).id and (old member).remains() }

  // A signal is recorded as received just when the kernel has delivered it, and likewise refused.
  spec was = old member
  claim member.id == was.id and member.end == was.end and member.is_stopped == was.is_stopped
  claim member.spared_at == was.spared_at
  claim member.received
    == if Host.signal(was.id, signal.kind) returned :delivered {
      was.received + [signal]
    } else {
      was.received
    }

  claim member.refused
    == if Host.signal(was.id, signal.kind) returned :refused {
      was.refused + [signal]
    } else {
      was.refused
    }

  if not member.is_due(signal.step) { return }
  match Host.signal(member.id, signal.kind) {
    :delivered => member.received.push(signal)
    :refused => member.refused.push(signal)
    :gone => {}  // It has exited already, so this signal had no part in that.
    else => panic("nothing cancels a run")
  }
}

// Gives the signal to all who are due it.
fn send_in_order(edit family: Family, order: [Int], signal: Signal) {
  proved require signal_order.has_every_index(order, family.members.size)
  claim has_tried_on_all_due(old family, signal.step, signal.kind)
  claim before Host.signal(_, kind) { kind == signal.kind }

  // Nothing changes but who has had it.
  claim family.members.size == (old family).members.size
  claim every index, was in old family.members {
    now = family.members[index]
    now.id == was.id
      and now.is_stopped == was.is_stopped
      and now.spared_at == was.spared_at
      and if now.is_due(signal.step) { was.is_due(signal.step) }
  }

  claim is_true_record(old family, family)
  claim keeps_to_kin(old family, family)
  claim never_signals_spared(old family), family.spares_same_as(old family)

  for done, index in order {
    invariant family.members.size == (old family).members.size
    invariant every other, was in old family.members {
      now = family.members[other]
      now.id == was.id
        and now.is_stopped == was.is_stopped
        and now.spared_at == was.spared_at
        and now.end == was.end
        and (now == was or was.is_due(signal.step) and Host.signal(was.id, signal.kind) called)
    }

    invariant every earlier in order[..done] {
      was = (old family).members[earlier]
      if was.is_due(signal.step) { Host.signal(was.id, signal.kind) called }
    }

    send(edit family.members[index], signal)
  }

  prove every index in 0..family.members.size { order.has(index) }
}

// One that keeps stopping, as it does if it reads the terminal from the background, is woken each
// time, but that's noted once for each step.
fn wake(edit member: Member, number: Int, at: Duration) {
  if Host.signal(member.id, :cont) is :delivered and member.wakes.last()?.step != number {
    member.wakes.push(Signal { step: number, kind: :cont, at })
  }
}

// A stopped process can't act on any signal but KILL.
fn wake_stopped(edit family: Family, number: Int) {
  claim has_woken_all(old family)
  claim before Host.signal(target, _) {
    (old family).members.any(member => member.id == target and member.is_stopped)
  }

  claim is_true_record(old family, family)
  claim keeps_to_kin(old family, family)
  claim never_signals_spared(old family), family.spares_same_as(old family)

  now = Host.now()
  for index in signal_order.children_first(family.members) {
    edit member = family.members[index]
    if member.is_stopped and not member.is_spared() { wake(edit member, number, now) }
  }
}

// Gives the signal to all who are due it, in such a way that none can act on another's end first.
fn send_to_all(edit family: Family, number: Int, kind: SignalKind) {
  // Everyone is held before anyone gets the signal, and has had it before anyone is resumed.
  claim before send(_, _) {
    hold returned _ and resume never called and wake never called
  }

  claim before hold(_, step, given) { send never called and step == number and given == kind }
  claim has_tried_on_all_due(old family, number, kind), has_tried_on_all_due(family, number, kind)
  claim before Host.signal(_, sent) { sent == kind or sent is :stop | :cont }
  claim if kind is :kill { wake never called } else { has_woken_all(old family) }

  // Nobody is left stopped.
  claim after hold(_, _, _) returned held {
    every id in held { Host.signal(id, :cont) called }
  }

  claim every member in old family.members { family.has(member.id) }
  claim is_true_record(old family, family)
  claim keeps_to_kin(old family, family)
  claim never_signals_spared(old family), family.spares_same_as(old family)

  held = hold(edit family, number, kind)
  order = signal_order.children_first(family.members)
  signal = Signal { step: number, kind, at: Host.now() }
  send_in_order(edit family, order, signal)
  prove every id in held {
    any member in family.members { member.id == id and not member.is_spared() }
  }

  resume(edit family, order, signal, held)
}

// Returns the time at which the step's grace period begins, which is after its last signal.
fn send_step(edit family: Family, number: Int, step: Step) -> Duration {
  // Nobody who remains is left out.
  claim every member in old family.members {
    if member.remains() and not member.has_had(number) {
      Host.signal(member.id, step.signal) called
    }
  }

  // Then those that are stopped are woken, unless it was KILL.
  claim if step.signal is :kill { wake never called } else { has_woken_all(old family) }
  claim before send(_, _) { resume never called and wake never called }

  claim is_true_record(old family, family)
  claim keeps_to_kin(old family, family)
  claim never_signals_spared(old family), family.spares_same_as(old family)
  claim last Host.now returned result
  claim after Host.signal(_, _) returned _ { Host.now called }

  send_to_all(edit family, number, step.signal)
  Host.now()
}

// A process that keeps forking and exiting has a new pid before any look is over. So this also asks
// for the latest orphans, and signals them at once.
fn kill_newcomers(edit family: Family, number: Int) {
  claim last Host.new_orphans returned :ok(orphans)
    and every orphan in orphans { family.has(orphan.id) }
  claim every member in family.members {
    if member.remains() and not member.has_had(number) { Host.signal(member.id, :kill) called }
  }

  claim is_true_record(old family, family)
  claim keeps_to_kin(old family, family)
  claim never_signals_spared(old family), family.spares_same_as(old family)

  :ok(orphans) = Host.new_orphans(family.live_pids()) else panic("nothing cancels a run")
  family.enroll(orphans)
  send_to_all(edit family, number, :kill)
}
