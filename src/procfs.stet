// Reads the process table, and a little about this process, from /proc.
import cores
import io
import system
import tasks
import unix { Process }
import ./process { Id, Pid, Sighting, State, Title, is_by_pid }

// The fields of /proc/PID/stat that matter here. proc(5) lists them all.
data Stat {
  name: Text,
  state: u8,
  parent: Int,
  group: Int,
  flags: Int,
  threads: Int,
  start_time: Int,
}

fn parse_stat(line: [u8]) -> Stat? {
  // A process chooses its own name, which can have any bytes, so it ends at the last parenthesis.
  (_, some(from_name)) = line.cut('(') else return none
  (name, some(rest)) = from_name.cut_last(')') else return none
  fields = rest.words().list()
  if fields.size < 20 { return none }
  Stat {
    name: name.utf8_lossy(),
    state: try fields[0].first(),
    parent: try fields[1].to_int(),
    group: try fields[2].to_int(),
    flags: try fields[6].to_int(),
    threads: try fields[17].to_int(),
    start_time: try fields[19].to_int(),
  }
}

// Returns none if the file can't be read, which doesn't prove that the process has ended.
fn read_stat(path: Path) -> Stat? {
  line = io.read(path) catch _ { return none }
  parse_stat(line)
}

// Returns none if they can't be listed.
fn list_threads(pid: Pid) -> List<Text>? {
  io.list_names("/proc/{pid}/task") catch _ { return none }
}

fn read_thread(pid: Pid, thread: Str) -> Stat? { read_stat("/proc/{pid}/task/{thread}/stat") }

// A thread that's being traced shows t in place of T.
fn Stat.is_stopped(self) -> Bool { @state is 'T' | 't' }

fn has_stopped_thread(pid: Pid) -> Bool {
  threads = list_threads(pid) else return false
  threads.any(thread => read_thread(pid, thread)?.is_stopped() == true)
}

const exiting_flag = 0x4  // This is the kernel's PF_EXITING.

fn Stat.is_exiting(self) -> Bool { (@flags & exiting_flag) != 0 }

// Returns true if every thread has exited, though the kernel may still be clearing the process
// away. That takes a while for a large one, which meanwhile shows as running.
pub fn has_exited(pid: Pid) -> Bool {
  if read_stat("/proc/{pid}/stat")?.is_exiting() != true { return false }
  threads = list_threads(pid) else return false
  exited = Set.of(threads.filter(thread => read_thread(pid, thread)?.is_exiting() == true))

  // They're listed again, since one may have started another just before it exited.
  list_threads(pid) is some(remaining) and remaining.all(thread => exited.has(thread))
}

fn state_of(pid: Pid, stat: Stat) -> State {
  // One that's being reaped as it's read has no threads, and its other fields may be stale or
  // blank.
  if stat.threads == 0 { return :ended(none) }

  if stat.is_stopped() { return :stopped }
  match stat.state {
    // A process shows as a zombie once its main thread has exited, even while other threads run.
    'Z' if stat.threads > 1 => if has_stopped_thread(pid) { :stopped } else { :running }
    'Z' | 'X' => :ended(none)
    else => :running
  }
}

pub fn sight(pid: Pid) -> Sighting? {
  claim if result is some(seen) { seen.id.pid == pid and seen.state is not :ended(some(_)) }

  stat = try read_stat("/proc/{pid}/stat")
  Sighting {
    id: Id { pid, start_time: stat.start_time },
    name: stat.name,
    parent: stat.parent,
    group: stat.group,
    state: state_of(pid, stat),
  }
}

// Whether a process that was sent STOP may yet do something before it stops. A thread that waits on
// a disk can't, but until it has taken the STOP, the others can.
pub fn is_active(id: Id) -> Bool {
  stat = read_stat("/proc/{id.pid}/stat") else return false
  is_waiting_alone = stat.state == 'D' and stat.threads == 1
  stat.start_time == id.start_time and state_of(id.pid, stat) is :running and not is_waiting_alone
}

// Returns an empty line if it can't be read.
fn read_command_line(pid: Pid) -> List<u8> {
  line = io.read("/proc/{pid}/cmdline") catch _ { return [] }
  if not line.is_empty() { return line }

  // Once the main thread has exited, only the others show it.
  for thread in list_threads(pid) else [] {
    shown = io.read("/proc/{pid}/task/{thread}/cmdline") catch _ { continue }
    if not shown.is_empty() { return shown }
  }

  []
}

// A command line is read from the process's own memory. That blocks for as long as a hung process
// holds the lock on it, which mustn't keep the ladder from starting.
const longest_wait_for_arguments = 1s

// They're decoded as the wrapper's own arguments are, so that the two compare byte for byte.
fn read_arguments(pid: Pid) -> List<Text> {
  line = tasks.limit_waits(longest_wait_for_arguments, () => {
    cores.without_blocking(() => read_command_line(pid))
  }) catch cores.Interrupted(_) {
    return []
  }

  if line.is_empty() { return [] }
  (line.strip_suffix([0]) else line).split(0).map(argument => system.decode_file_name(argument))
}

// Returns none if the process has gone, or can't be read.
pub fn title(id: Id) -> Title? {
  arguments = read_arguments(id.pid)

  // This comes second, so it also shows that the arguments weren't those of the pid's next owner.
  stat = try read_stat("/proc/{id.pid}/stat")
  if stat.start_time == id.start_time { Title { name: stat.name, arguments } } else { none }
}

// Returns false if /proc is missing, or is that of another pid namespace.
pub fn shows_this_process() -> Bool {
  line = io.read("/proc/self/stat") catch _ { return false }
  line.starts_with("{Process.pid()} (")
}

// Returns how far into its file one of this process's descriptors is, or none if that can't be
// read.
pub fn position_of(descriptor: Int) -> Int? {
  info = io.read("/proc/self/fdinfo/{descriptor}") catch _ { return none }
  (try (try info.strip_prefix("pos:")).words().first()).to_int()
}

fn list_pids() -> List<Pid> {
  io.list_names("/proc").filter_map(name => Pid.of(try name.parse_digits(10)))
}

// Returns every process that can be read, by pid.
pub fn scan() -> Map<Int, Sighting> {
  claim if succeeds { is_by_pid(result) }

  // A status only comes from reaping.
  claim if succeeds {
    every _, seen in result { seen.state is not :ended(some(_)) }
  }

  var sightings = Map<Int, Sighting>()

  // On a busy machine the first pass is slow. The second is quick, and finds what was born
  // meanwhile, which would otherwise miss a signal that's sent right after this scan.
  for _ in 0..2 {
    for pid in list_pids() {
      if not sightings.has(pid) and sight(pid) is some(sighting) { sightings[pid] = sighting }
    }
  }

  sightings
}
