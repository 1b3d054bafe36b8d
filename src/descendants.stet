// Finds a process's children, and all of its descendants, in one look at the process table.
import ./kin { Kin, is_child_of }
import ./process { Id, Look, is_by_pid }

pub fn children_by_parent(look: Look) -> Map<Int, List<Id>> {
  proved require is_by_pid(look.sightings)
  claim lists_all_children(result, look), lists_only_children(result, look)

  var children = Map<Int, List<Id>>()
  for _, sighting in look.sightings {
    invariant lists_only_children(children, look)

    children.get_or_insert(sighting.parent, []).push(sighting.id)
  }

  children
}

pub fn children_of(parent: Id, children: Map<Int, List<Id>>) -> List<Id> {
  ids = children.get(parent.pid) else return []
  ids.filter(id => parent.may_be_parent_of(id))
}

// Adds these processes and all their descendants to `found`, with parents first.
pub fn add_trees(
  edit found: Set<Id>,
  take queue: List<Id>,
  children: Map<Int, List<Id>>,
  look: ProofOnly<Look>,
) {
  proved require lists_all_children(children, look), lists_only_children(children, look)
  proved require are_shown(found.keys(), look), are_shown(queue, look)
  proved require has_all_children(found, [], look)

  // No descendant is left out.
  claim found.has_all(old found), every id in old queue { found.has(id) }
  claim has_all_children(found, [], look)

  // Nothing else is added.
  claim are_shown(found.keys(), look)
  claim every kin: Kin {
    if kin.is_closed_in(look) and kin.has_all((old found).keys()) and kin.has_all(old queue) {
      kin.has_all(found.keys())
    }
  }

  var next = 0
  while queue.get(next) is some(parent) {
    invariant 0 <= next <= queue.size and (old queue).is_prefix_of(queue)
    invariant found.has_all(old found)
    invariant every id in queue[..next] { found.has(id) }
    invariant has_all_children(found, queue, look)
    invariant are_shown(found.keys(), look) and are_shown(queue, look)
    invariant every kin: Kin {
      if kin.is_closed_in(look) and kin.has_all((old found).keys()) and kin.has_all(old queue) {
        kin.has_all(found.keys()) and kin.has_all(queue)
      }
    }

    next += 1
    if not found.add(parent) { continue }
    queue.append(children_of(parent, children))
  }
}

pub spec fn are_shown(ids: [Id], look: Look) -> Bool {
  every id in ids { look.shows(id) }
}

// Whether each child of a process in `found` is there too, or is waiting to be added.
pub spec fn has_all_children(found: Set<Id>, waiting: [Id], look: Look) -> Bool {
  every parent in found {
    every _, seen in look.sightings {
      if is_child_of(seen, parent) { found.has(seen.id) or waiting.has(seen.id) }
    }
  }
}

pub spec fn lists_all_children(children: Map<Int, List<Id>>, look: Look) -> Bool {
  every _, seen in look.sightings { children.get(seen.parent) is some(ids) and ids.has(seen.id) }
}

pub spec fn lists_only_children(children: Map<Int, List<Id>>, look: Look) -> Bool {
  every parent, ids in children {
    every id in ids {
      look.sightings.get(id.pid) is some(seen) and seen.id == id and seen.parent == parent
    }
  }
}
