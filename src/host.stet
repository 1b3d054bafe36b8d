// All that supervising a command needs from the operating system.
import unix { SignalKind }
import ./process { Id, Look, Sighting, Title, is_by_pid }

pub port Host {
  // The time since the command started, on a clock that never goes backward.
  now() -> Duration

  // Reads the process table, and reaps the supervisor's children that have ended.
  look(tracked: [Id]) within forever -> Look
    claim if result is :ok(look) { is_by_pid(look.sightings) }

  // Returns the sightings that a look would, but reaps nothing, and so gives no status.
  survey() within forever -> Map<Int, Sighting>
    claim if result is :ok(sightings) { is_by_pid(sightings) }

  // Returns the live orphans that the supervisor has adopted and doesn't track yet. It's far
  // quicker than a look.
  new_orphans(tracked_pids: [Int]) within forever -> List<Sighting>

  // Returns none unless a process that can be read has both this pid and this start time.
  title(target: Id) within forever -> Title?

  // Whether the kernel says that the supervisor has any child but these, or any that's yet to be
  // reaped. It's only asked once the command has been reaped.
  has_other_children(known: [Id]) within forever -> Bool

  // Returns :gone, and sends nothing, unless a live process has both this pid and this start time.
  signal(target: Id, kind: SignalKind) within forever -> delivered | gone | refused

  // Returns once a process that was sent STOP can do nothing more, or else at that time.
  wait_for_stop(target: Id, until: Duration) within forever -> done

  // It may return early, as it does when the command ends or the wrapper is told to stop.
  sleep(longest: Duration) within forever -> woke | interrupted(SignalKind)
}
