// Holds the family still with STOP as a step goes out. Linux can only signal one process or group
// at a time, and a pipeline's reader mustn't see its writer end before it has had the signal too.
part of supervise

// A process that's slow to stop mustn't hold up the ladder. After this long, the rest still get
// STOP, but aren't waited for.
const longest_hold = 1s

fn wait_for_stops(ids: [Id], until: Duration) {
  for id in ids { _ = Host.wait_for_stop(id, until) }
}

// Stops each member that's due this step, and isn't held yet. Returns whether there was any.
fn hold_members(family: Family, number: Int, until: Duration, edit held: Set<Id>) -> Bool {
  count = held.size
  depths = lineage.depths(family.members)
  var stopping = List<Id>(), depth = 0
  for index in lineage.indexes(family.members).sorted_by(index => depths[index]) {
    member = family.members[index]
    if not member.is_due(number) or held.has(member.id) { continue }

    // A shell that saw its job stop would go on to the next, so each generation has stopped before
    // the one below it gets STOP.
    if depths[index] != depth {
      wait_for_stops(stopping, until)
      stopping.clear()
      depth = depths[index]
    }

    if Host.signal(member.id, :stop) is :delivered {
      _ = held.add(member.id)
      stopping.push(member.id)
    }
  }

  wait_for_stops(stopping, until)
  held.size > count
}

// Stops all whom this step is for, and returns those that it has to let go again.
fn hold(edit family: Family, number: Int, kind: SignalKind) -> Set<Id> {
  var held = Set<Id>()

  // One alone can't see another end. But KILL also goes to the children that it may just have had.
  if kind is not :kill and family.members.count(member => member.is_due(number)) < 2 { return held }

  until = Host.now() + longest_hold
  while hold_members(family, number, until, edit held) and Host.now() < until {
    :ok(look) = Host.survey() else panic("nothing cancels a run")
    family.add_newcomers(family.find_newborn(look))
  }

  held
}
