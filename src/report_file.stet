// Empties and saves a file that's only for the report, which a later run may be given too.
import file_changes
import io
import system { Disk }
import tasks
import ./relay

// The wrapper is dead, so the file is no longer this run's.
pub data Disowned {}

pub fn fail_if_disowned() {
  if not relay.is_wrapper_alive() { fail Disowned {} }
}

// The lock is on a byte that no report reaches, so that it's apart from any that the user takes.
const locked_byte = 1 << 61
const longest_wait_for_turn = 5s

// A run can be killed just as its report replaces the file. A later run waits for that to be over
// before it empties the file, and so before it saves its own report.
fn wait_for_turn(file: io.File, lock: system.Lock) {
  until = Clock.monotonic() + longest_wait_for_turn

  // Any other failure means that this disk has no locks.
  while Disk.lock(file.handle, locked_byte, 1, lock) is :failed(:busy) {
    if Clock.monotonic() >= until or tasks.sleep(10ms) is not :woke { fail file.error(:busy) }
  }
}

// Creates or empties the file. It's replaced as it will be for the report, so this fails wherever
// that would.
pub fn empty(path: Path) {
  // If it can't be opened, the save says whether that matters.
  file = some(io.open_to_write(path, create: false)) catch _ { none }
  if file is some(it) { wait_for_turn(it, :exclusive) }
  io.save_or_print(path, _ => {})
}

pub fn save(path: Path, text: Str) {
  // If the command has removed the file, a new one is needed to hold the lock.
  file = some(if io.exists(path) { io.open(path) } else { io.open_to_write(path) }) catch _ { none }

  // The slow part comes before the check, so that only the renaming is left after it.
  file_changes.save_by_writer(path, durable: false, (edit draft) => {
    draft.add(text)
    draft.sync()
    if file is some(it) { wait_for_turn(it, :shared) }
    fail_if_disowned()
  }) catch io.Error { reason: :invalid, .. } {
    // A descriptor, such as /dev/fd/3, is written in place.
    fail_if_disowned()
    return io.save_or_print(path, add => add(text))
  }

  io.sync_parent(path)
}
