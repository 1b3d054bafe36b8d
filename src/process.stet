// What can be known about a process from outside it.

// Process 1 is left out, since it can't be a command's descendant.
pub type Pid = Int where it > 1

// The kernel reuses a pid, so only the two together name a process.
pub data Id { pid: Pid, start_time: Int }

// A look isn't instant, so a parent's pid may have been reused during it. The new owner is younger
// than the old one's children.
pub fn Id.may_be_parent_of(self, child: Id) -> Bool { @start_time <= child.start_time }

pub type Status = exited(code: u8) | killed(signal_number: SignalNumber)
pub type SignalNumber = Int where 1 <= it <= 64

// Returns the status as a shell shows it.
pub fn Status.exit_code(self) -> u8 {
  match self {
    :exited(code) => code
    :killed(number) => u8(128 + number)
  }
}

// Only a process's parent learns its status.
pub type State = running | stopped | ended(Status?)

pub data Sighting { id: Id, name: Text, parent: Int, group: Int, state: State }

// What a process goes by. Its arguments begin with the program's own.
pub data Title { name: Text, arguments: List<Text> }

pub fn Title.matches(self, names: [Text]) -> Bool {
  claim result == any name in names { name == @name or @arguments.has(name) }

  names.any(name => name == @name or @arguments.has(name))
}

// One look at the machine's processes.
pub data Look {
  at: Duration,                   // Like every time in a run, it counts from the command's start.
  sightings: Map<Int, Sighting>,  // These are by pid.
  hidden: Set<Int> = Set(),       // These tracked pids are in use, but couldn't be read.
  command_status: Status? = none,
  // Whether the kernel says that the supervisor has any child. As the supervisor adopts every
  // orphan, no descendant is left without one, however quickly they come and go.
  has_children: Bool,
}

pub spec fn Look.shows_status(self, id: Id, status: Status) -> Bool {
  @sightings.get(id.pid) is some(seen) and seen.id == id and seen.state == :ended(status)
}

pub spec fn is_by_pid(sightings: Map<Int, Sighting>) -> Bool {
  every pid, seen in sightings { seen.id.pid == pid }
}

pub spec fn Look.shows(self, id: Id) -> Bool { @sightings.get(id.pid)?.id == id }
