import ./process { Pid, State }

const supervisor = 10
const home = Home { group: 19, is_callers: false }
const command = 20

fn seen(
  pid: Pid,
  parent: Int,
  group: Int = home.group,
  start_time: Int = 100,
  state: State = :running,
) -> Sighting {
  Sighting { id: Id { pid, start_time }, name: "p{pid}", parent, group, state }
}

fn look_at(at: Duration, sightings: [Sighting]) -> Look {
  Look {
    at,
    sightings: Map.of(sightings, sighting => (Int(sighting.id.pid), sighting)),
    has_children: sightings.any(sighting => sighting.parent == supervisor),
  }
}

fn family_of(sightings: [Sighting]) -> Family {
  var family = Family.new(supervisor, home, command: seen(command, parent: supervisor))
  family.observe(look_at(1s, sightings))
  family
}

fn Family.remaining_pids(self) -> List<Int> {
  @members.filter_map(member => if member.remains() { Int(member.id.pid) } else { none })
}

test "descendants are found at any depth, with parents first, and strangers aren't" {
  family = family_of([
    seen(5, parent: 30),
    seen(supervisor, parent: 2, group: 2),
    seen(11, parent: 2, group: 2),
    seen(command, parent: supervisor),
    seen(30, parent: command),
  ])
  expect family.remaining_pids() == [command, 30, 5]
}

test "parents come first even if the process table lists their children first" {
  family = family_of([
    seen(3, parent: 4),
    seen(4, parent: 30, group: 4),
    seen(5, parent: 40),
    seen(command, parent: supervisor),
    seen(30, parent: command),
    seen(40, parent: 2),
  ])
  expect family.remaining_pids() == [command, 30, 4, 3, 40, 5]
}

test "an orphan in a session of its own is found, though it was never seen with its parent" {
  family = family_of([seen(command, parent: supervisor), seen(40, parent: supervisor, group: 40)])
  expect family.members.map(member => member.left_group_at) == [none, some(1s)]
}

test "a process that joins the group is in the family" {
  family =
    family_of([seen(command, parent: supervisor), seen(40, parent: 2), seen(41, 40, group: 41)])
  expect family.remaining_pids() == [command, 40, 41]
}

test "a command that starts a group is still the command, and both its groups can be joined" {
  family = family_of([
    seen(command, parent: supervisor, group: command),
    seen(30, parent: command),
    seen(40, parent: 2),
    seen(41, parent: 2, group: command),
  ])
  expect family.remaining_pids() == [command, 30, 40, 41]
  expect family.command().left_group_at == 1s
}

test "a stranger that reuses the number of a group that the command has left isn't a member" {
  family = family_of([seen(command, supervisor, group: command), seen(home.group, parent: 2)])
  expect family.remaining_pids() == [command]
}

test "a command in the supervisor's group doesn't bring the rest of that group with it" {
  first = seen(command, parent: supervisor, group: 2)
  var family = Family.new(supervisor, Home { group: 2, is_callers: true }, command: first)
  family.observe(look_at(1s, [first, seen(supervisor, 2, group: 2), seen(11, 2, group: 2)]))
  expect family.remaining_pids() == [command] and family.command().left_group_at is none
}

test "a stranger that reuses a pid isn't a member, and nor are its children or its group" {
  var family = family_of([seen(command, parent: supervisor)])
  family.observe(look_at(2s, [
    seen(command, parent: 2, group: command, start_time: 200),
    seen(30, parent: command, group: command, start_time: 201),
  ]))
  expect family.is_gone() and family.members.size == 1
}

test "a descendant that reuses a pid is a new member" {
  var family = family_of([seen(command, parent: supervisor), seen(30, parent: command)])
  family.observe(look_at(2s, [
    seen(command, parent: supervisor),
    seen(30, command, start_time: 200),
  ]))
  expect family.members.map(member => member.remains()) == [true, false, true]
}

test "a process that's older than its supposed parent isn't its child" {
  family =
    family_of([seen(command, parent: supervisor), seen(30, command, group: 3, start_time: 99)])
  expect family.remaining_pids() == [command]
}

test "a member that can't be read hasn't ended" {
  var family = family_of([seen(command, parent: supervisor)])
  family.observe(Look { ..look_at(2s, []), hidden: Set.of([command]) })
  expect family.remaining_pids() == [command]
}

test "a member that only looked dead is followed again" {
  var family = family_of([seen(command, parent: supervisor, state: :ended(none))])
  family.observe(look_at(2s, [seen(command, parent: supervisor)]))
  expect family.remaining_pids() == [command]
}

test "the family isn't gone while the kernel knows of a child that the look missed" {
  var family = family_of([seen(command, parent: supervisor)])
  family.observe(Look { ..look_at(2s, []), command_status: :exited(0), has_children: true })
  expect family.remaining_pids() == [] and not family.is_gone()
}

test "a zombie has ended when it's first seen, and gets its status when it's reaped" {
  var family =
    family_of([seen(command, parent: supervisor), seen(30, command, state: :ended(none))])
  family.observe(look_at(2s, [seen(30, parent: supervisor, state: :ended(:exited(3)))]))
  family.observe(look_at(3s, []))
  expect family.members[1].end == member.End { at: 1s, status: :exited(3) }
}

test "descendants that finish during the command's work are counted once, and forgotten" {
  var family = family_of([seen(command, parent: supervisor), seen(30, command), seen(31, command)])
  with_zombie = look_at(2s, [seen(command, supervisor), seen(31, command, state: :ended(none))])
  for look in [with_zombie, with_zombie, look_at(3s, [seen(command, supervisor)])] {
    family.observe(look)
    family.forget_finished(look, is_before_ladder: true)
  }

  expect family.unlisted == 2 and family.members.size == 1
}

test "later on, a descendant is forgotten only if it was never seen alive" {
  var family = family_of([seen(command, parent: supervisor), seen(30, command)])
  look = look_at(2s, [seen(command, supervisor), seen(31, supervisor, state: :ended(:exited(0)))])
  family.observe(look)
  family.forget_finished(look, is_before_ladder: false)
  expect family.unlisted == 1 and family.members.map(member => member.id.pid) == [command, 30]
}

test "a descendant that looked dead at first is still listed once it has been signaled" {
  var family =
    family_of([seen(command, parent: supervisor), seen(30, command, state: :ended(none))])
  family.observe(look_at(2s, [seen(command, supervisor), seen(30, command)]))
  family.members[1].received.push(member.Signal { step: 1, kind: :term, at: 2s })
  look = look_at(3s, [seen(command, supervisor)])
  family.observe(look)
  family.forget_finished(look, is_before_ladder: false)
  expect family.unlisted == 0 and family.members[1].fate() == :ended_after(1)
}

// The command has ended. It left 30, whose children are 31, which is spared, and 32.
fn family_with_daemon() -> Family {
  var family = family_of([seen(30, supervisor), seen(31, parent: 30), seen(32, parent: 30)])
  family.members[2].spare(1s)
  family
}

fn Family.follow(edit self, look: Look) {
  @observe(look)
  @spare_descendants(look)
  @forget_finished(look, is_before_ladder: false)
}

test "a spared process's descendants are spared, but not its parent or its sibling" {
  var family = family_with_daemon()
  family.follow(look_at(2s, [
    seen(5, parent: 40),
    seen(30, parent: supervisor),
    seen(31, parent: 30),
    seen(32, parent: 30),
    seen(40, parent: 31),
    seen(41, parent: 32),
  ]))
  expect family.remaining_pids() == [30, 32, 41]

  // They stay spared, from the same time, once they've lost their parents.
  family.follow(look_at(3s, [seen(5, supervisor), seen(31, supervisor)]))
  expect family.remaining_pids() == []
  expect family.members.filter_map(member => member.spared_at) == [1s, 2s, 2s]
  expect family.members.count(member => member.fate() is :spared) == 2
}

test "a child is spared though its spared parent is hidden, or ended during the look" {
  var family = family_with_daemon()
  others = [seen(30, supervisor), seen(40, parent: 31)]
  family.follow(
    each(
      Look { ..look_at(2s, others), hidden: Set.of([31]) },
      look_at(2s, others + [seen(31, parent: 30, state: :ended(none))]),
    )
  )
  expect family.remaining_pids() == [30] and family.members[4].fate() == :spared
}

test "the next owner of a spared pid isn't spared, and nor are its children" {
  var family = family_with_daemon()
  family.follow(look_at(2s, [seen(31, supervisor, start_time: 200), seen(40, 31, start_time: 200)]))
  expect family.remaining_pids() == [31, 40]
}

test "a process that's older than its supposed parent isn't spared with it" {
  var family = family_with_daemon()
  family.follow(look_at(2s, [seen(31, supervisor), seen(40, supervisor, start_time: 99)]))
  family.follow(look_at(3s, [seen(31, supervisor), seen(40, parent: 31, start_time: 99)]))
  expect family.remaining_pids() == [40]
}

test "a spared process that looked dead at first is still listed once it has ended" {
  var family = family_with_daemon()
  family.follow(look_at(2s, [seen(31, supervisor), seen(40, parent: 31, state: :ended(none))]))
  family.follow(look_at(3s, [seen(31, supervisor), seen(40, parent: 31)]))
  family.follow(look_at(4s, [seen(31, supervisor)]))
  expect family.members[4].spared_at == 3s and family.members[4].fate() == :natural
}

test "a command that only looks dead hasn't ended" {
  var family = family_of([seen(command, parent: supervisor, state: :ended(none))])
  expect family.command_ended_at() is none

  family.observe(look_at(2s, [seen(command, parent: supervisor)]))
  family.observe(Look { ..look_at(3s, []), command_status: :exited(0) })
  expect family.command_ended_at() == 3s
}
