// The family is the command, its descendants and the rest of its process group. This module follows
// it from one look at the process table to the next.
import ./kin { Kin, is_child_of }
import ./member { Member }
import ./process { Id, Look, Sighting, is_by_pid }

pub type Family {
  wrapper: Int,
  home_group: Int,  // The command started in this process group.
  // The command comes first, and a parent before its children. Signals go out in this order, so
  // that a shell is signaled before it can see its child die and start the next one.
  pub members: List<Member>,
  // How many descendants ended naturally, and have been forgotten.
  pub readonly unlisted: Int = 0,
  has_children: Bool = true,
}

pub fn Family.new(wrapper: Int, home_group: Int, command: Sighting) -> Family {
  claim result.members is [member]
    and member.id == command.id
    and member.end is none
    and member.received.is_empty()
    and member.refused.is_empty()

  Family { wrapper, home_group, members: [Member.new(command)] }
}

pub spec fn Family.is_within(self, kin: Kin) -> Bool {
  @wrapper == kin.wrapper
    and @members.first()?.id.pid == kin.group
    and every member in @members { kin.ids.has(member.id) }
}

pub fn Family.command(self) -> read Member { @members[0] }

pub fn Family.remaining_pids(self) -> List<Int> {
  @members.filter_map(member => if member.remains() { member.id.pid } else { none })
}

pub fn Family.is_gone(self) -> Bool {
  claim result == (not @has_children and every member in @members { member.end is not none })

  not @has_children and not @members.any(member => member.remains())
}

// Whether each of these lists has only children of the pid that it's filed under.
spec fn lists_children(children: Map<Int, List<Id>>, look: Look) -> Bool {
  every parent, ids in children {
    every id in ids {
      look.sightings.get(id.pid) is some(seen) and seen.id == id and seen.parent == parent
    }
  }
}

fn children_by_parent(look: Look) -> Map<Int, List<Id>> {
  proved require is_by_pid(look.sightings)
  claim lists_children(result, look)

  var children = Map<Int, List<Id>>()
  for _, sighting in look.sightings {
    children.get_or_insert(sighting.parent, []).push(sighting.id)
  }

  children
}

spec fn are_kin(ids: [Id], look: Look, kin: Kin) -> Bool {
  every id in ids { look.shows(id) and kin.ids.has(id) }
}

// Adds these processes and all their descendants to `found`, with parents first.
fn add_trees(
  edit found: Set<Id>,
  take queue: List<Id>,
  children: Map<Int, List<Id>>,
  look: ProofOnly<Look>,
) {
  proved require lists_children(children, look)
  claim every kin: Kin {
    if kin.is_closed_in(look)
        and are_kin((old found).keys(), look, kin)
        and are_kin(old queue, look, kin) {
      are_kin(found.keys(), look, kin)
    }
  }

  var next = 0
  while queue.get(next) is some(parent) {
    invariant every kin: Kin {
      if kin.is_closed_in(look)
          and are_kin((old found).keys(), look, kin)
          and are_kin(old queue, look, kin) {
        are_kin(found.keys(), look, kin) and are_kin(queue, look, kin)
      }
    }

    next += 1
    if not found.add(parent) { continue }

    // A look isn't instant, so a parent's pid may have been reused during it. The new owner is
    // younger than the old one's children.
    if children.get(parent.pid) is some(ids) {
      queue.append(ids.filter(id => id.start_time >= parent.start_time))
    }
  }
}

// Returns the processes in this look that belong to the family. Among newcomers, parents come
// first.
fn Family.find_relatives(self, look: Look) -> Set<Id> {
  proved require is_by_pid(look.sightings)
  claim every kin: Kin {
    if @is_within(kin) and kin.is_closed_in(look) { are_kin(result.keys(), look, kin) }
  }

  children = children_by_parent(look)
  var found = Set<Id>(), roots = @members.filter_map(member => member.find_in(look)?.id)
  if children.get(@wrapper) is some(adopted) { roots.extend(adopted) }
  add_trees(edit found, roots, children, proof_only(look))

  // A process can also join the command's group from outside. That isn't the home group if that's
  // the wrapper's. Its number can be reused, so it only counts while a relative is in it.
  group = @command().id.pid
  if found.any(id => look.sightings[id.pid].group == group) {
    joiners = look.sightings.filter_map((_, sighting) => {
      is_root = sighting.group == group and look.sightings.get(sighting.parent)?.group != group
      if is_root { sighting.id } else { none }
    })

    add_trees(edit found, joiners, children, proof_only(look))
  }

  found
}

pub fn Family.observe(edit self, look: Look) {
  proved require is_by_pid(look.sightings)
  claim @has_children == look.has_children

  // No stranger becomes a member.
  claim every kin: Kin {
    if (old self).is_within(kin) and kin.is_closed_in(look) { @is_within(kin) }
  }

  // No member remains whose pid now has another start time.
  claim every member in @members {
    if look.sightings.get(member.id.pid) is some(seen) and not look.hidden.has(member.id.pid) {
      seen.id == member.id or member.end is not none
    }
  }

  // The command's status is the first that a look has given for it.
  claim if (old self).members.first() is some(was) {
    @members.first() is some(now)
      and now.id == was.id
      and now.received == was.received
      and now.refused == was.refused
      and (if look.command_status is not none { now.status() is not none })
      and (if was.status() is not none { now.status() == was.status() })
      and if was.status() is none and now.status() is some(status) {
        look.command_status == status or look.shows_status(now.id, status)
      }
  }

  known = Set.of(@members.map(member => member.id))
  for id in @find_relatives(look) {
    if not known.has(id) { @members.push(Member.new(look.sightings[id.pid])) }
  }

  for edit member in @members { member.observe(look, @home_group) }
  if look.command_status is some(status) { @members[0].note_end(look.at, status) }
  @has_children = look.has_children
}

pub fn Family.add_orphans(edit self, orphans: [Sighting]) {
  claim every kin: Kin {
    if (old self).is_within(kin) and (every orphan in orphans { kin.ids.has(orphan.id) }) {
      @is_within(kin)
    }
  }

  for orphan in orphans {
    if not @members.any(member => member.id == orphan.id) { @members.push(Member.new(orphan)) }
  }
}

// Keeps only a count of the descendants that ended by themselves while the command ran, or that
// were over before they were first seen, since a long build has millions. A zombie stays until it's
// reaped, or the next look would take it for a newcomer.
pub fn Family.forget_finished(edit self, look: Look, is_before_ladder: Bool) {
  claim @members.first() == old @members.first()
  claim every kin: Kin {
    if (old self).is_within(kin) { @is_within(kin) }
  }

  command = @command().id
  is_at_work = is_before_ladder and @command().remains()
  count = @members.size
  @members.retain(member => {
    is_in_table = member.remains() or member.find_in(look)?.state == :ended(none)
    member.id == command or is_in_table or (member.was_seen_alive and not is_at_work)
  })

  @unlisted += count - @members.size
}
