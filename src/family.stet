// The family is the command, its descendants and the rest of its process group. This module follows
// it from one look at the process table to the next.
import ./descendants { add_trees, are_shown, children_by_parent, children_of, has_all_children }
import ./kin { Kin, is_child_of }
import ./member { Member }
import ./process { Id, Look, Sighting, is_by_pid }

// The process group that the command started in. That's the caller's, or else was made for it.
pub data Home { group: Int, is_callers: Bool }

pub type Family {
  supervisor: Int,
  home: Home,
  // The command comes first, and a parent before its children.
  pub members: List<Member>,
  // How many descendants ended naturally, and have been forgotten.
  pub readonly unlisted: Int = 0,
  // This is the kernel's word, which covers the processes that no look has shown.
  has_unspared_children: Bool = true,
}

pub fn Family.new(supervisor: Int, home: Home, command: Sighting) -> Family {
  claim result.members is [member]
    and member.id == command.id
    and member.end is none
    and member.spared_at is none
    and member.received.is_empty()
    and member.refused.is_empty()

  Family { supervisor, home, members: [Member.new(command)] }
}

pub spec fn Family.is_within(self, kin: Kin) -> Bool {
  @supervisor == kin.supervisor
    and @members.first() is some(command)
    and kin.groups.has(command.id.pid)
    and (@home.is_callers or kin.groups.has(@home.group))
    and every member in @members { kin.ids.has(member.id) }
}

pub spec fn Family.has_distinct_ids(self) -> Bool {
  every i in 0..@members.size {
    every j in 0..i { @members[i].id != @members[j].id }
  }
}

pub spec fn Family.has_spared(self, id: Id) -> Bool {
  any member in @members { member.id == id and member.spared_at is not none }
}

// Whether the same processes are spared as before, and none has become a member twice.
pub spec fn Family.spares_same_as(self, earlier: Family) -> Bool {
  (if earlier.has_distinct_ids() { @has_distinct_ids() })
    and every id: Id { @has_spared(id) == earlier.has_spared(id) }
}

// Whether nothing has changed but that some who remained are spared.
pub spec fn Family.is_spared_form_of(self, earlier: Family) -> Bool {
  identical(self, Family { ..earlier, members: @members })
    and @members.size == earlier.members.size
    and every index, was in earlier.members {
      @members[index] == was or was.remains() and @members[index].is_spared_form_of(was)
    }
}

pub fn Family.command(self) -> read Member { @members[0] }

// Returns none until the command has been reaped, since a live process can look dead for an
// instant.
pub fn Family.command_ended_at(self) -> Duration? {
  end = try @command().end
  if end.status is none { none } else { end.at }
}

fn Family.ids(self) -> Set<Id> { Set.of(@members.map(member => member.id)) }

pub fn Family.live_ids(self) -> List<Id> {
  @members.filter_map(member => if member.is_alive() { member.id } else { none })
}

pub fn Family.live_pids(self) -> List<Int> { @live_ids().map(id => Int(id.pid)) }

pub fn Family.has_remaining_member(self) -> Bool { @members.any(member => member.remains()) }

pub fn Family.note_only_spared_children(edit self) { @has_unspared_children = false }

pub fn Family.is_gone(self) -> Bool {
  claim result
    == (not @has_unspared_children
      and every member in @members { member.end is not none or member.spared_at is not none })

  not @has_unspared_children and not @has_remaining_member()
}

// Returns those in this group whose parents aren't. Its number can be reused, so the group only
// counts while a relative is in it.
fn joiners(group: Int, relatives: Set<Id>, look: Look) -> List<Id> {
  proved require is_by_pid(look.sightings), are_shown(relatives.keys(), look)
  claim are_shown(result, look)
  claim every kin: Kin {
    if kin.groups.has(group) and kin.is_closed_in(look) and kin.has_all(relatives.keys()) {
      kin.has_all(result)
    }
  }

  if not relatives.any(id => look.sightings[id.pid].group == group) { return [] }
  look.sightings.filter_map((_, sighting) => {
    is_root = sighting.group == group and look.sightings.get(sighting.parent)?.group != group
    if is_root { sighting.id } else { none }
  })
}

// Returns the processes in this look that belong to the family. Among newcomers, parents come
// first.
fn Family.find_relatives(self, look: Look) -> Set<Id> {
  proved require is_by_pid(look.sightings)
  claim has_all_children(result, [], look)
  claim every member in @members {
    if look.shows(member.id) { result.has(member.id) }
  }

  claim every _, seen in look.sightings {
    if seen.parent == @supervisor { result.has(seen.id) }
  }

  claim are_shown(result.keys(), look)
  claim every kin: Kin {
    if @is_within(kin) and kin.is_closed_in(look) { kin.has_all(result.keys()) }
  }

  children = children_by_parent(look)
  var found = Set<Id>(), roots = @members.filter_map(member => member.find_in(look)?.id)
  if children.get(@supervisor) is some(adopted) { roots.extend(adopted) }
  add_trees(edit found, roots, children, proof_only(look))

  // A process can also join a group of the command's from outside: the one that was made for it, or
  // one that it has started.
  if not @home.is_callers {
    add_trees(edit found, joiners(@home.group, found, look), children, proof_only(look))
  }

  add_trees(edit found, joiners(@command().id.pid, found, look), children, proof_only(look))
  found
}

pub spec fn Family.has(self, id: Id) -> Bool {
  any member in @members { member.id == id }
}

// Whether each child of the supervisor's or of a member's is a member, whatever its group or state.
spec fn Family.has_all_descendants(self, look: Look) -> Bool {
  every _, seen in look.sightings {
    (if seen.parent == @supervisor { @has(seen.id) }) and every parent in @members {
      if look.shows(parent.id) and is_child_of(seen, parent.id) { @has(seen.id) }
    }
  }
}

// Makes a member of each of these that isn't one yet.
pub fn Family.enroll(edit self, sightings: [Sighting]) {
  claim @supervisor == old @supervisor and (old @members).is_prefix_of(@members)
  claim every seen in sightings { @has(seen.id) }
  claim every member in @members {
    (old self).has(member.id) or any seen in sightings { seen.id == member.id }
  }

  claim @spares_same_as(old self)
  claim every kin: Kin {
    if (old self).is_within(kin) and (every seen in sightings { kin.ids.has(seen.id) }) {
      @is_within(kin)
    }
  }

  var known = @ids()
  for seen in sightings {
    if known.add(seen.id) { @members.push(Member.new(seen)) }
  }
}

fn Family.enroll_relatives(edit self, look: Look) {
  proved require is_by_pid(look.sightings)
  claim @supervisor == old @supervisor and (old @members).is_prefix_of(@members)
  claim @has_all_descendants(look), @spares_same_as(old self)
  claim every kin: Kin {
    if (old self).is_within(kin) and kin.is_closed_in(look) { @is_within(kin) }
  }

  relatives = @find_relatives(look)
  sightings = relatives.keys().map(id => look.sightings[id.pid])
  @enroll(sightings)
  prove every index, id in relatives.keys() { sightings[index].id == id and @has(id) }
  prove every id in relatives { @has(id) }
  prove every member in @members { (old self).has(member.id) or relatives.has(member.id) }
}

pub fn Family.observe(edit self, look: Look) {
  proved require is_by_pid(look.sightings)
  claim @has_unspared_children == look.has_children

  claim @has_all_descendants(look)
  claim @spares_same_as(old self)

  // No stranger becomes a member.
  claim every kin: Kin {
    if (old self).is_within(kin) and kin.is_closed_in(look) { @is_within(kin) }
  }

  // No member remains whose pid now has another start time.
  claim every member in @members {
    if look.sightings.get(member.id.pid) is some(seen) and not look.hidden.has(member.id.pid) {
      seen.id == member.id or member.end is not none
    }
  }

  // A member that's seen alive remains until it's reaped, and counts as stopped just if it is.
  claim every member in @members {
    if look.shows(member.id) and member.status() is none {
      state = look.sightings[member.id.pid].state
      (member.end is none) == (state is not :ended(_)) and member.is_stopped == (state is :stopped)
    }
  }

  // The command's status is the first that a look has given for it.
  claim if (old self).members.first() is some(was) {
    @members.first() is some(now)
      and now.id == was.id
      and now.received == was.received
      and now.refused == was.refused
      and (if look.command_status is not none { now.status() is not none })
      and (if was.status() is not none { now.end == was.end })
      and if was.status() is none and now.status() is some(status) {
        look.command_status == status or look.shows_status(now.id, status)
      }
  }

  @enroll_relatives(look)
  for edit member in @members { member.observe(look, @home.group) }
  if look.command_status is some(status) { @members[0].note_end(look.at, status) }
  @has_unspared_children = look.has_children
}

// Returns the live processes among these that aren't members yet, and are children of the
// supervisor or of a member that remains.
pub fn Family.find_newborn(self, sightings: Map<Int, Sighting>) -> List<Sighting> {
  proved require is_by_pid(sightings)
  claim every kin: Kin {
    if @is_within(kin) and kin.is_closed_among(sightings) {
      every seen in result { kin.ids.has(seen.id) }
    }
  }

  known = @ids()
  remaining = Set.of(@members.filter_map(member => if member.remains() { member.id } else { none }))
  sightings.filter_map((_, seen) => {
    is_ours = seen.parent == @supervisor
      or sightings.get(seen.parent) is some(parent)
        and remaining.has(parent.id)
        and parent.id.may_be_parent_of(seen.id)
    if is_ours and seen.state is not :ended(_) and not known.has(seen.id) { seen } else { none }
  })
}

// Whether the spared members are inside the line, and so are their children in this look.
spec fn Family.has_spared_within(self, kin: Kin, look: Look) -> Bool {
  every member in @members {
    if member.spared_at is not none {
      kin.ids.has(member.id) and every _, seen in look.sightings {
        if is_child_of(seen, member.id) { kin.ids.has(seen.id) }
      }
    }
  }
}

// Returns the spared members in this look, and all that it shows below a spared member.
fn Family.find_spared_trees(self, look: Look) -> Set<Id> {
  proved require is_by_pid(look.sightings)
  claim has_all_children(result, [], look), are_shown(result.keys(), look)
  claim every member in @members {
    if member.spared_at is not none and look.shows(member.id) { result.has(member.id) }
  }

  claim every kin: Kin {
    if kin.is_closed_in(look) and @has_spared_within(kin, look) { kin.has_all(result.keys()) }
  }

  shown =
    @members.filter_map(member => if member.is_spared() { member.find_in(look)?.id } else { none })
  hidden = @members.filter_map(member => {
    if member.is_spared() and member.is_alive() and member.find_in(look) is none {
      member.id
    } else {
      none
    }
  })

  children = children_by_parent(look)
  children_of_hidden = hidden.flat_map(id => children_of(id, children))
  prove every child in children_of_hidden {
    look.shows(child) and any parent in hidden { is_child_of(look.sightings[child.pid], parent) }
  }

  var found = Set<Id>()
  add_trees(edit found, shown + children_of_hidden, children, proof_only(look))
  found
}

// Spares each process that this look shows below a spared one.
pub fn Family.spare_descendants(edit self, look: Look) {
  proved require is_by_pid(look.sightings)

  claim @is_spared_form_of(old self)
  claim if (old self).has_distinct_ids() { @has_distinct_ids() }
  claim every id: Id {
    if (old self).has_spared(id) { @has_spared(id) }
  }

  claim every Member.spare(member, _) returned _ { @has_spared(member.id) }

  // No child of a spared process that's in the look is left to the ladder.
  claim every parent in @members {
    if parent.spared_at is not none and look.shows(parent.id) {
      every _, seen in look.sightings {
        if is_child_of(seen, parent.id) {
          every member in @members {
            if member.id == seen.id { not member.remains() }
          }
        }
      }
    }
  }

  // Nobody is spared but their descendants.
  claim every kin: Kin {
    if kin.is_closed_in(look) and (old self).has_spared_within(kin, look) {
      every index, was in old @members { @members[index] == was or kin.ids.has(was.id) }
    }
  }

  claim if (every id: Id { not (old self).has_spared(id) }) { @members == old @members }

  if not @members.any(member => member.is_spared()) { return }
  found = @find_spared_trees(look)
  for edit member in @members {
    if member.remains() and found.has(member.id) { member.spare(look.at) }
  }

  prove every member in @members {
    if found.has(member.id) { not member.remains() }
  }

  prove every member in @members {
    if member.spared_at is not none and look.shows(member.id) { found.has(member.id) }
  }
}

// Keeps only a count of the descendants that ended by themselves while the command ran, or that
// were over before they were first seen, since a long build has millions. A zombie stays until it's
// reaped, or the next look would take it for a newcomer.
pub fn Family.forget_finished(edit self, look: Look, is_before_ladder: Bool) {
  claim @members.first() == old @members.first()
  claim @spares_same_as(old self)
  claim every kin: Kin {
    if (old self).is_within(kin) { @is_within(kin) }
  }

  // Nobody is forgotten who's alive or spared, or whose end may have been forced.
  claim @has_unspared_children == old @has_unspared_children
  claim every member in old @members {
    if member.end is none or member.spared_at is not none or not member.received.is_empty() {
      @members.has(member)
    }
  }

  command = @command().id
  is_at_work = is_before_ladder and @command().remains()
  count = @members.size
  @members.retain(member => {
    is_in_table = member.is_alive() or member.find_in(look)?.state == :ended(none)
    is_listed = not member.received.is_empty()
      or member.is_spared()
      or (member.was_seen_alive and not is_at_work)
    member.id == command or is_in_table or is_listed
  })

  @unlisted += count - @members.size
}
