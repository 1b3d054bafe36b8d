// The terms in which supervise's claims speak of the calls that a run has made to its host.
part of supervise

// Whether a look has given this as the command's status.
spec fn was_told(command: Id, status: Status) -> Bool {
  any Host.look(_) returned :ok(look) {
    look.command_status == status or look.shows_status(command, status)
  }
}

spec fn was_reaped() -> Bool {
  any Host.look(_) returned :ok(look) { look.command_status is not none }
}

// Whether the command had a status already, or a look has given one.
spec fn has_command_ended(earlier: Family) -> Bool {
  if earlier.members.first() is some(command) and command.status() is none {
    any status: Status { was_told(command.id, status) }
  }
}

// The command's record has changed just as the kernel's answers say. It has a status once it's been
// reaped, and that's one that the kernel gave. Its end then stays as it is. No signal is made up
// for it, and none is dropped.
spec fn is_true_record(earlier: Family, later: Family) -> Bool {
  if earlier.members.first() is some(was) {
    later.members.first() is some(now)
      and now.id == was.id
      and (if now.status() is some(status) { was.status() == status or was_told(now.id, status) })
      and (if was.status() is not none or was_reaped() { now.status() is not none })
      and (if was.status() is not none { now.end == was.end })
      and was.received.is_prefix_of(now.received)
      and was.refused.is_prefix_of(now.refused)
      and (now.received == was.received or Host.signal(now.id, _) returned :delivered)
      and (now.refused == was.refused or Host.signal(now.id, _) returned :refused)
  }
}

// Only the command's kin, as the kernel's answers have shown them, are followed or signaled.
spec fn keeps_to_kin(earlier: Family, later: Family) -> Bool {
  every kin: Kin {
    if earlier.is_within(kin) and fits_all_answers(kin) {
      later.is_within(kin) and every Host.signal(target, _) returned _ { kin.ids.has(target) }
    }
  }
}

spec fn fits_all_answers(kin: Kin) -> Bool {
  (every Host.look(_) returned answer {
    if answer is :ok(look) { kin.is_closed_in(look) }
  })
    and (every Host.survey() returned answer {
      if answer is :ok(sightings) { kin.is_closed_among(sightings) }
    })
    and every Host.new_orphans(_) returned answer {
      if answer is :ok(orphans) {
        every orphan in orphans { kin.ids.has(orphan.id) }
      }
    }
}

spec fn never_signals_spared(family: Family) -> Bool {
  if family.has_distinct_ids() {
    every id: Id {
      if family.has_spared(id) { Host.signal(id, _) never called }
    }
  }
}

// Those who were spared stay so, and are sent nothing. Nor is anyone who's spared meanwhile, from
// then on.
spec fn honors_sparing(earlier: Family, later: Family) -> Bool {
  never_signals_spared(earlier)
    and if earlier.has_distinct_ids() {
      later.has_distinct_ids()
        and (every id: Id {
          if earlier.has_spared(id) { later.has_spared(id) }
        })
        and (every Member.spare(member, _) returned _ { later.has_spared(member.id) })
        and after Member.spare(member, _) returned _ { Host.signal(member.id, _) never called }
    }
}

spec fn has_spared_nobody(family: Family) -> Bool {
  every id: Id { not family.has_spared(id) }
}

// Sparing only ever begins with a process whose title matches one of these names.
spec fn needs_a_match(earlier: Family, later: Family, names: [Text]) -> Bool {
  if has_spared_nobody(earlier) and not has_spared_nobody(later) {
    any Host.title(_) returned :ok(some(title)) { title.matches(names) }
  }
}

spec fn has_woken_all(family: Family) -> Bool {
  every member in family.members {
    if member.is_stopped and not member.is_spared() { Host.signal(member.id, :cont) called }
  }
}

// Whether `held` has each process that STOP has reached.
spec fn has_noted_stops(held: Set<Id>) -> Bool {
  every Host.signal(id, kind) returned answer {
    if kind is :stop and answer is :delivered { held.has(id) }
  }
}

spec fn are_all_due(ids: Set<Id>, family: Family, number: Int) -> Bool {
  every id in ids {
    any member in family.members { member.id == id and member.is_due(number) }
  }
}

spec fn has_tried_on_all_due(family: Family, number: Int, kind: SignalKind) -> Bool {
  every member in family.members {
    if member.remains() and not member.has_had(number) { Host.signal(member.id, kind) called }
  }
}

spec fn grace_of(step: Step) -> Duration {
  if step.signal is :kill { max(step.grace, 5s) } else { step.grace }
}

spec fn has_read_time_before(limit: Duration) -> Bool {
  any Host.now() returned now { now < limit }
}

// Whether the command has a status, and the clock has shown that the linger time since its end is
// over, before the deadline.
spec fn has_lingered(family: Family, leftovers: Leftovers, deadline: Duration) -> Bool {
  leftovers.linger is some(length)
    and family.members.first()?.end is some(end)
    and end.status is not none
    and end.at + length < deadline
    and any Host.now() returned now { now >= end.at + length }
}

spec fn has_acted_on_each_look(step: Step) -> Bool {
  after refresh(_, _) returned _ {
    if step.signal is :kill { kill_newcomers called } else { wake_stopped called }
  }
}
