// Puts the family in the orders in which it's safe to hold it, and to signal and resume it.
import ./member { Member }

// Returns the index of each member's parent, if that's a member too.
fn find_parents(members: [Member]) -> List<Int?> {
  claim result.size == members.size

  var by_pid = Map<Int, Int>(), parents = List<Int?>()
  for index, member in members {
    parents.push(by_pid.get(member.parent))
    if member.is_alive() { by_pid[member.id.pid] = index }
  }

  parents
}

// Returns how many of each member's ancestors are members.
pub fn depths(members: [Member]) -> List<Int> {
  claim result.size == members.size

  var found = List<Int>()
  for parent in find_parents(members) {
    found.push(if parent is some(index) { found[index] + 1 } else { 0 })
  }

  found
}

// Numbers the members so that each comes before its descendants, and those before any sibling of
// its that's younger. Orphans count as siblings of the command.
fn number_by_descent(members: [Member]) -> List<Int> {
  claim result.size == members.size

  parents = find_parents(members)
  youngest_first = List
    .filled_by(members.size, index => index)
    .sorted_by(index => (members[index].id.start_time, Int(members[index].id.pid)))
    .reversed()
  var children = List.filled(members.size, List<Int>()), waiting = List<Int>()
  for index in youngest_first {
    if parents[index] is some(parent) { children[parent].push(index) } else { waiting.push(index) }
  }

  var numbers = List.filled(members.size, 0), next = 0
  while waiting.pop() is some(index) {
    numbers[index] = next
    next += 1
    waiting.extend(children[index])
  }

  numbers
}

pub spec fn has_every_index(order: [Int], size: Int) -> Bool {
  (every index in order { 0 <= index < size }) and every index in 0..size { order.has(index) }
}

// Returns the members' indexes in the order of their keys.
pub fn order_by(keys: [Int]) -> List<Int> {
  claim has_every_index(result, keys.size)

  List.filled_by(keys.size, index => index).sorted_by(index => keys[index])
}

// Returns the members' indexes in the order in which they may end.
//
// When an end orphans a process group, Linux sends it HUP and CONT if any of it is stopped. A group
// hangs on its members' parents, so children go first. An orphan's group hangs on the tree that it
// came from, which is older, so younger trees go first.
pub fn children_first(members: [Member]) -> List<Int> {
  claim has_every_index(result, members.size)

  order_by(number_by_descent(members).map(number => -number))
}
