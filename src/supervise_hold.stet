// Holds the family still with STOP as a step goes out. Linux can only signal one process or group
// at a time, and a pipeline's reader mustn't see its writer end before it has had the signal too.
part of supervise

// A process that's slow to stop mustn't hold up the ladder. After this long, the rest still get
// STOP, but aren't waited for.
const longest_hold = 1s

fn wait_for_stops(ids: [Id], until: Duration) {
  claim every id in ids { Host.wait_for_stop(id, until) called }
  claim before Host.wait_for_stop(_, limit) { limit == until }

  for id in ids { _ = Host.wait_for_stop(id, until) }
}

// Stops each member that's due this step, and isn't held yet. Returns whether there was any.
fn hold_members(family: Family, number: Int, until: Duration, edit held: Set<Id>) -> Bool {
  claim before Host.signal(target, kind) {
    kind is :stop and any member in family.members { member.id == target and member.is_due(number) }
  }

  claim every member in family.members {
    if member.is_due(number) {
      (old held).has(member.id) or Host.signal(member.id, :stop) called
    }
  }

  claim every id: Id {
    held.has(id) == ((old held).has(id) or Host.signal(id, :stop) returned :delivered)
  }

  claim every id in held { (old held).has(id) or Host.wait_for_stop(id, until) called }
  claim before Host.wait_for_stop(_, limit) { limit == until }

  count = held.size
  depths = signal_order.depths(family.members)
  var stopping = List<Id>(), depth = 0
  order = signal_order.order_by(depths)
  for done, index in order {
    invariant every earlier in order[..done] {
      member = family.members[earlier]
      if member.is_due(number) {
        (old held).has(member.id) or Host.signal(member.id, :stop) called
      }
    }

    invariant every id: Id {
      held.has(id) == ((old held).has(id) or Host.signal(id, :stop) returned :delivered)
    }

    invariant every id in held {
      (old held).has(id) or stopping.has(id) or Host.wait_for_stop(id, until) called
    }

    member = family.members[index]
    if not member.is_due(number) or held.has(member.id) { continue }

    // A shell that saw its job stop would go on to the next, so each generation has stopped before
    // the one below it gets STOP.
    if depths[index] != depth {
      wait_for_stops(stopping, until)
      stopping.clear()
      depth = depths[index]
    }

    if Host.signal(member.id, :stop) is :delivered {
      _ = held.add(member.id)
      stopping.push(member.id)
    }
  }

  prove every index in 0..family.members.size { order.has(index) }
  wait_for_stops(stopping, until)
  held.size > count
}

// Stops all whom this step is for, and returns those that it has to resume.
fn hold(edit family: Family, number: Int, kind: SignalKind) -> Set<Id> {
  claim before Host.signal(_, sent) { sent is :stop }
  claim before Host.wait_for_stop(_, limit) {
    any Host.now() returned now { limit == now + 1s }
  }

  // It's tried on all who are due the step, unless there's only one. Those that it reaches are
  // waited for, and returned.
  claim has_tried_on_all_due(family, number, :stop)
    or kind is not :kill and family.members.count(member => member.is_due(number)) < 2
  claim has_noted_stops(result), are_all_due(result, family, number)
  claim every id in result { Host.wait_for_stop(id, _) called }

  claim (old family).members.is_prefix_of(family.members)
  claim keeps_to_kin(old family, family)
  claim never_signals_spared(old family), family.spares_same_as(old family)

  var held = Set<Id>()

  // One alone can't see another end. But KILL also goes to the children that it may just have had.
  if kind is not :kill and family.members.count(member => member.is_due(number)) < 2 { return held }

  until = Host.now() + longest_hold
  while hold_members(family, number, until, edit held) and Host.now() < until {
    invariant every id in held { Host.wait_for_stop(id, _) called }

    :ok(sightings) = Host.survey() else panic("nothing cancels a run")
    family.enroll(family.find_newborn(sightings))
  }

  held
}

// Ends the hold, once this signal has gone out. Those who had stopped by themselves are woken in
// the same pass, since a stopped job has to be running before its shell can end.
fn resume(edit family: Family, order: [Int], sent: Signal, held: Set<Id>) {
  proved require signal_order.has_every_index(order, family.members.size)
  proved require every id in held {
    any member in family.members { member.id == id and not member.is_spared() }
  }

  claim sent.kind is :cont or every id in held { Host.signal(id, :cont) called }
  claim if sent.kind is :kill { wake never called } else { has_woken_all(old family) }
  claim before Host.signal(target, kind) {
    kind is :cont
      and (held.has(target)
        or (old family).members.any(member => member.id == target and member.is_stopped))
  }

  claim is_true_record(old family, family)
  claim keeps_to_kin(old family, family)
  claim never_signals_spared(old family), family.spares_same_as(old family)

  // KILL needs nobody woken, but one that the kernel refused it for is still held. A step of CONT
  // has ended the hold itself.
  now = Host.now()
  for done, index in order {
    invariant every earlier in order[..done] {
      was = (old family).members[earlier]
      if not was.is_spared()
          and (was.is_stopped and sent.kind is not :kill
            or held.has(was.id) and sent.kind is not :cont) {
        Host.signal(was.id, :cont) called
      }
    }

    edit member = family.members[index]
    if member.is_spared() { continue }
    if member.is_stopped and sent.kind is not :kill {
      wake(edit member, sent.step, now)
    } else if held.has(member.id) and sent.kind is not :cont {
      _ = Host.signal(member.id, :cont)
    }
  }
}
