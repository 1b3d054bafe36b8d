// Brings the family up to date with a look at the process table, and spares those who are to be.
part of supervise

fn spare_if_matching(edit member: Member, names: [Text], at: Duration) {
  spec was = old member
  claim if was.remains() { Host.title(was.id) called }

  // It's spared just if it remains, and the kernel gives it a title that matches.
  claim if was.remains()
      and (any Host.title(id) returned :ok(some(title)) { id == was.id and title.matches(names) }) {
    member.is_spared_form_of(was)
  } else {
    member == was
  }

  claim every Member.spare(spared, _) returned _ { spared.id == was.id and member.is_spared() }

  if not member.remains() { return }
  :ok(found) = Host.title(member.id) else panic("nothing cancels a run")
  if found is some(title) and title.matches(names) {
    member.note_name(title.name)  // It may have taken that name since the look.
    member.spare(at)
  }
}

fn spare_matches(edit family: Family, names: [Text], at: Duration) {
  claim family.is_spared_form_of(old family)
  claim every member in family.members {
    if member.remains() { Host.title(member.id) called }
  }

  claim every Host.title(id) returned answer {
    if answer is :ok(some(title)) and title.matches(names) { family.has_spared(id) }
  }

  claim needs_a_match(old family, family, names)
  claim honors_sparing(old family, family)

  for edit member in family.members { spare_if_matching(edit member, names, at) }
}

// Once the ladder has begun, it's too late to be spared by name.
type Phase = before_ladder(names_to_spare: [Text]) | during_ladder

// Once the command has ended, this spares each process that matches one of the names.
fn refresh(edit family: Family, phase: Phase) {
  spec names = if phase is :before_ladder(listed) { listed } else { [] }

  claim last Host.look returned :ok(look)
    and any Family.observe(_, observed) returned _ { identical(observed, look) }

  // Names are matched just when the command has ended, and then against everyone who remains.
  claim before Host.title(_) { not names.is_empty() and has_command_ended(old family) }
  claim if not names.is_empty() and family.command_ended_at() is not none {
    every member in family.members {
      if member.remains() { Host.title(member.id) called }
    }
  }

  claim every Host.title(id) returned answer {
    if answer is :ok(some(title)) and title.matches(names) { family.has_spared(id) }
  }

  claim needs_a_match(old family, family, names)

  // Then the descendants of all who are spared are spared too.
  claim last Host.look returned :ok(look)
    and last Family.spare_descendants(_, given) returned _
    and identical(given, look)
  claim before Family.observe(_, _) {
    spare_matches never called and Family.spare_descendants never called
  }

  claim before spare_matches(_, _, _) { Family.spare_descendants never called }

  // The family is only gone if the kernel says that the supervisor has no child that isn't spared.
  claim if family.is_gone() {
    (last Host.look returned :ok(look) and not look.has_children)
      or last Host.has_other_children(known) returned :ok(false)
        and every id in known { family.has_spared(id) }
  }

  claim is_true_record(old family, family)
  claim keeps_to_kin(old family, family)
  claim honors_sparing(old family, family)

  :ok(look) = Host.look(family.live_ids()) else panic("nothing cancels a run")
  family.observe(look)
  if phase is :before_ladder(wanted)
      and not wanted.is_empty()
      and family.command_ended_at() is not none {
    spare_matches(edit family, wanted, look.at)
  }

  family.spare_descendants(look)
  spec known = family.members
  family.forget_finished(look, is_before_ladder: phase is :before_ladder(_))

  // Forgetting leaves only members whose names have been tried. Saying so makes the proof quick.
  prove every member in family.members { known.has(member) }

  // A look can miss a process that keeps forking, so only the kernel can say that none is left.
  if family.has_remaining_member() { return }
  spared = family.live_ids()
  if not spared.is_empty() and Host.has_other_children(spared) is :ok(false) {
    family.note_only_spared_children()
  }
}
