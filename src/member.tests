// A process that got these signals as steps 1, 2 and so on, and then ended.
fn ended_with(kinds: [SignalKind], status: Status?) -> Member {
  var member = Member {
    id: Id { pid: 20, start_time: 100 },
    name: "make",
    parent: 10,
    was_seen_alive: true,
  }

  for index, kind in kinds {
    member.received.push(Signal { step: index + 1, kind, at: 1s })
  }

  member.note_end(2s, status)
  member
}

test "a process that got no signal ended naturally, even if someone else killed it" {
  status = each(Status.exited(0), :exited(124), :killed(15), :killed(9))
  expect ended_with([], status).fate() == :natural
  expect ended_with([], status).own_status() == status
}

test "the status says which step killed it" {
  expect ended_with([:int, :term, :kill], :killed(9)).fate() == :killed_by(3)
  expect ended_with([:int, :term, :kill], :killed(2)).fate() == :killed_by(1)
  expect ended_with([:term, :term], :killed(15)).fate() == :killed_by(2)
}

test "a clean exit after a signal is still a forced one" {
  expect ended_with([:int, :term], :exited(0)).fate() == :ended_after(2)
  expect ended_with([:int, :term], :exited(0)).own_status() is none
}

test "a crash during cleanup, or an unknown status, goes to the latest step" {
  expect ended_with([:term], :killed(11)).fate() == :ended_after(1)
  expect ended_with([:term, :kill], none).fate() == :ended_after(2)
}

test "a KILL that came too late isn't blamed" {
  expect ended_with([:term, :kill], :exited(1)).fate() == :ended_after(1)
  expect ended_with([:kill], :exited(0)).own_status() == :exited(0)
}

test "an overdue process that couldn't be signaled doesn't keep its status" {
  var member = ended_with([], :exited(0))
  member.refused.push(Signal { step: 1, kind: :term, at: 1s })
  expect member.fate() == :natural and member.own_status() is none
}

test "a process that has been reaped keeps its status, whatever a later look shows" {
  var member = ended_with([], :exited(3))
  state = each(process.State.running, :ended(none), :ended(:exited(0)))
  seen = Sighting { id: member.id, name: "make", parent: 10, group: 20, state }
  member.observe(Look { at: 3s, sightings: Map.of_pairs([(20, seen)]), has_children: true }, 20)
  expect member.own_status() == :exited(3)
}
