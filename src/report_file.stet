// Takes the report to the file that --report names. If a standard stream goes to that file, it's
// printed there. Otherwise the file is only for the report, and a later run may be given it too.
import exec { Exec }
import file_changes
import io
import system { Disk }
import tasks
import ./medium { medium_of }
import ./outlet { Outlet }
import ./relay
import ./standard_streams { stream_to }

// The wrapper is dead, so the file is no longer this run's.
pub data Disowned {}

fn fail_if_disowned() {
  if not relay.is_wrapper_alive() { fail Disowned {} }
}

// The lock is on a byte that no report reaches, so it's apart from a user's flock, or a lock on the
// report's own bytes. But a lock on the whole file, as by lockf, covers it, and is waited for too.
const locked_byte = 1 << 61
const longest_wait_for_turn = 5s

// A run can be killed just as its report replaces the file. A later run waits for that to be over
// before it empties the file, and so before it saves its own report.
fn wait_for_turn(file: io.File, lock: system.Lock) {
  until = Clock.monotonic() + longest_wait_for_turn

  // Any other failure means that this disk has no locks.
  while Disk.lock(file.handle, locked_byte, 1, lock) is :failed(:busy) {
    if Clock.monotonic() >= until or tasks.sleep(10ms) is not :woke { fail file.error(:busy) }
  }
}

// Creates or empties a file that's only for the report. It's replaced as it will be for the report,
// so this fails wherever that would.
pub fn clear(path: Path) {
  if not medium_of(io.stat(path)).is_cleared or stream_to(path) is not none { return }

  // If it can't be opened, the save says whether that matters.
  file = some(io.open_to_write(path, create: false)) catch _ { none }
  if file is some(it) { wait_for_turn(it, :exclusive) }
  io.save_or_print(path, _ => {})
}

fn save(path: Path, text: Str) {
  // If the command has removed the file, a new one is needed to hold the lock.
  file = some(if io.exists(path) { io.open(path) } else { io.open_to_write(path) }) catch _ { none }

  // The slow part comes before the check, so that only the renaming is left after it.
  file_changes.save_by_writer(path, durable: false, (edit draft) => {
    draft.add(text)
    draft.sync()
    if file is some(it) { wait_for_turn(it, :shared) }
    fail_if_disowned()
  }) catch io.Error { reason: :invalid, .. } {
    // A descriptor, such as /dev/fd/3, is written in place.
    fail_if_disowned()
    return io.save_or_print(path, add => add(text))
  }

  io.sync_parent(path)
}

pub fn write(edit out: Outlet, path: Path, text: Str) {
  claim if succeeds {
    Outlet.print returned _
      or Outlet.send returned _
      or file_changes.save_by_writer returned _
      or io.save_or_print returned _
  }

  // Only a standard stream is opened or written once the wrapper has been found to be dead.
  claim before Exec.open_stream(_, _) { last relay.is_wrapper_alive returned true }
  claim before save(_, _) { last relay.is_wrapper_alive returned true }
  claim before io.save_or_print(_, _) { last relay.is_wrapper_alive returned true }

  if stream_to(path) is some(stream) { return out.print(stream, text) }

  began = Clock.monotonic()
  loop {
    fail_if_disowned()
    medium = medium_of(io.stat(path))
    if medium.is_saved { return save(path, text) }
    match Exec.open_stream(path, :writes) {
      :ok(connection) => return out.send(path, connection, text, began)
      :failed(:closed) => out.wait_for_reader(path, began)

      // It's no terminal, and so has no reader.
      :failed(:invalid) if medium.may_be_sink => return io.save_or_print(path, add => add(text))
      :failed(cause) => fail io.error(path, cause)
    }
  }
}
