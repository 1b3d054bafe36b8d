// The wrapper takes every child of its own for one of the command's. That's wrong if it inherited
// children, as after `logger & exec escalate …`, or if it's a container's process 1, which adopts
// everybody's orphans. A fresh copy of the wrapper then does the work, and this one stands in for
// it.
import exec { Exec }
import sockets { SignalQueue, Signals }
import unix { Process, SignalKind }
import ./linux { StartError }
import ./procfs

pub fn is_needed() -> Bool {
  sightings = procfs.scan() catch _ { fail StartError.cannot_watch }
  wrapper = Process.pid()
  wrapper == 1 or sightings.any((_, sighting) => sighting.parent == wrapper)
}

// Passes signals on to the copy, and ends as it does.
pub fn run(signals: SignalQueue) -> u8 {
  command = exec.any_program("/proc/self/exe", Env.args().map(argument => copy argument[..]))
  options = exec.Start { ..linux.passing_everything(), group: :inherit, parent_death_signal: :hup }
  child = match exec.start(command, options) {
    :started(started) => started
    :not_runnable => fail StartError.cannot_watch
    :failed(cause) => fail StartError.cannot_start(cause)
  }

  loop {
    while Exec.reap() is :exited(_, _) | :killed(_, _) {}  // Nobody else can reap the strangers.
    if linux.reap(child.id()) is some(status) {
      if status is :killed(number) and SignalKind.of_number(number) is some(kind) {
        Signals.exit_with_signal(kind)
      }

      return status.exit_code()
    }

    // This only fails if the copy has just ended.
    if signals.next() is some(kind) and kind is not :chld { _ = Exec.signal(child, kind, false) }
  }
}
