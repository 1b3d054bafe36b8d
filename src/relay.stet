// The program is two processes. The wrapper is the one that the user starts. It starts the program
// again as the supervisor, which runs the command, and then only relays signals to that.
// - ABRT, KILL and some other signals can't be caught. If one ends the wrapper, the supervisor gets
//   HUP and takes the command down the ladder. It has a process group of its own, so that a signal
//   to the whole job doesn't end or suspend it too.
// - The supervisor takes every child of its own for one of the command's. That would be wrong of
//   the wrapper, which may have inherited children, as after `logger & exec escalate …`, or be a
//   container's process 1, which adopts everybody's orphans.
import exec { Exec }
import sockets { SignalQueue, Signals }
import unix { Process, SignalKind }
import ./linux { StartError }

// The supervisor knows itself by this argv[0], which unlike a variable isn't passed on to the
// command.
const name_of_supervisor = "escalate: supervisor"

pub fn is_supervisor() -> Bool {
  Process.program_name() is :ok(name) and name == name_of_supervisor
}

// The supervisor can't just note its parent as it starts, since the wrapper may be dead by then.
pub fn is_wrapper_alive() -> Bool {
  Env.get("ESCALATE_STAND_IN")?.to_int() == Process.identity().parent
}

// After `stty tostop`, a supervisor outside the job's group would be stopped as it printed the
// report.
fn may_background_print() -> Bool {
  :ok(terminal) = Exec.open_stream("/dev/tty", :reads) else return true  // There's no terminal.
  not (Exec.modes(terminal) is :ok(modes) and modes.has(:tostop))
}

// Passes signals on to the supervisor, and ends as it does.
pub fn run(is_foreground: Bool, signals: SignalQueue) -> u8 {
  claim before linux.reap(child) {
    any exec.start(_, _) returned :started(started) { child == started.id() }
  }

  claim if succeeds {
    last linux.reap returned some(status) and result == status.exit_code()
  }

  claim before Signals.exit_with_signal(kind) {
    last linux.reap returned some(:killed(kind.number))
  }

  claim after linux.reap(_) returned some(:killed(2)) { Signals.exit_with_signal(:int) called }

  command = exec.any_program("/proc/self/exe", Env.args().map(argument => copy argument[..]))
  options = exec.Start {
    ..linux.passing_everything(),
    argv0: name_of_supervisor,
    env: [exec.Variable { name: "ESCALATE_STAND_IN", value: "{Process.pid()}" }],
    group: if is_foreground or not may_background_print() { :inherit } else { :new_group },
    parent_death_signal: :hup,
  }

  child = match exec.start(command, options) {
    :started(started) => started
    :not_runnable | :failed(:missing) => fail StartError.cannot_watch
    :failed(cause) => fail StartError.cannot_start(cause)
  }

  loop {
    while Exec.reap() is :exited(_, _) | :killed(_, _) {}  // Nobody else can reap the strangers.
    if linux.reap(child.id()) is some(status) {
      prove SignalKind.of_number(2) == :int
      if status is :killed(number) and SignalKind.of_number(number) is some(kind) {
        Signals.exit_with_signal(kind)
      }

      return status.exit_code()
    }

    // This only fails if the supervisor has just ended.
    if signals.next() is some(kind) and kind is not :chld { _ = Exec.signal(child, kind, false) }
  }
}
