import ./process { Id, Sighting }

// Each row has a pid, a start time and a parent.
fn members_of(rows: [(Int, Int, Int)]) -> List<Member> {
  rows.map(((pid, start_time, parent)) => Member.new(Sighting {
    id: Id { pid, start_time },
    name: "sh",
    parent,
    group: 19,
    state: :running,
  }))
}

fn pids_in_order(members: [Member]) -> List<Int> {
  children_first(members).map(index => Int(members[index].id.pid))
}

test "a child goes before its parent, even if it has a lower pid from the same tick" {
  members = members_of([(900, 5, 10), (21, 5, 900), (20, 5, 21)])
  expect pids_in_order(members) == [20, 21, 900] and depths(members) == [0, 1, 2]
}

test "an orphan goes before all of the tree that it came from, whatever their ages" {
  // The orphan's parent is the supervisor, or else an ancestor that adopts orphans.
  members = members_of([(20, 1, 10), (21, 2, 20), (23, 4, each(10, 20)), (24, 5, 21)])
  expect pids_in_order(members) == [23, 24, 21, 20]
}

test "a member that has ended isn't taken for the parent of its pid's next owner's child" {
  var members = members_of([(20, 1, 10), (21, 2, 20), (22, 9, 21)])
  members[1].note_end(1s, none)
  expect depths(members) == [0, 1, 0]
}
