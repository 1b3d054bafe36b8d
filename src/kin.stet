// Says which processes are the command's, for the claims that no other is signaled. It doesn't use
// the code that finds them.
import ./process { Id, Look, Sighting }

// A line drawn around some processes. `groups` has the numbers of the command's process groups.
//
// The command's kin are those that are inside every line that has the command inside it, and that
// no look crosses. So a claim about all such lines is one about just its kin.
pub spec data Kin { supervisor: Int, groups: Set<Int>, ids: Set<Id> }

pub spec fn Kin.has_all(self, ids: [Id]) -> Bool {
  every id in ids { @ids.has(id) }
}

pub spec fn is_child_of(child: Sighting, parent: Id) -> Bool {
  child.parent == parent.pid and child.id.start_time >= parent.start_time
}

// Whether these sightings link no outsider to the supervisor or an insider, as its child or by
// being in one of the command's groups with it.
pub spec fn Kin.is_closed_among(self, sightings: Map<Int, Sighting>) -> Bool {
  every _, seen in sightings {
    (if seen.parent == @supervisor { @ids.has(seen.id) }) and every _, other in sightings {
      if @ids.has(other.id)
          and (is_child_of(seen, other.id)
            or seen.group == other.group and @groups.has(seen.group)) {
        @ids.has(seen.id)
      }
    }
  }
}

pub spec fn Kin.is_closed_in(self, look: Look) -> Bool { @is_closed_among(look.sightings) }
