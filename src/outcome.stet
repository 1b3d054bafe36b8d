// What a run came to, and the exit code that follows from that.
import unix { SignalKind }
import ./family { Family }
import ./ladder { Step }

const timed_out_code: u8 = 124  // This is what timeout(1) uses.

pub data TakenStep { number: Int, step: Step, at: Duration }

// The ladder starts at the deadline, or sooner if the leftovers' time runs out or a signal tells
// the wrapper itself to stop.
pub type Cause = deadline | linger | interrupt(SignalKind)
pub data Trigger { at: Duration, cause: Cause }

pub fn Trigger.interrupt(self) -> SignalKind? {
  if @cause is :interrupt(kind) { kind } else { none }
}

pub data Outcome {
  family: Family,
  trigger: Trigger?,
  steps: List<TakenStep>,
  ended_at: Duration,
  was_told_to_stop: Bool,  // That may have been too late to start the ladder.
}

// Whether the command died of INT under a ladder that no signal to the wrapper had started.
pub spec fn Outcome.is_overdue_death_by_int(self) -> Bool {
  @family.members.first() is some(command)
    and command.status() == :killed(2)
    and command.own_status() is none
    and @trigger?.interrupt() is none
}

// With `preserve_status`, an overdue command's own status takes the place of 124, unless it's 0.
pub fn Outcome.exit_code(self, preserve_status: Bool = false) -> u8 {
  spec command = @family.members[0]

  // A command that no signal reached keeps its own status.
  claim if command.received.is_empty() and command.refused.is_empty() {
    match command.status() {
      some(:exited(code)) => result == code
      some(:killed(number)) => result == 128 + number
      none => true
    }
  }

  // A command that had to be stopped never looks like a success.
  claim if result == 0 {
    command.status() == :exited(0)
      and command.refused.is_empty()
      and every signal in command.received { signal.kind is :kill }
  }

  // Its exit code is then that of the signal that told the wrapper to stop, or else 124, unless it
  // has a failing status that's to be preserved.
  claim if command.end is none
      or not command.refused.is_empty()
      or command.received.any(
        signal => signal.kind is not :kill or command.status() == :killed(9)
      ) {
    match (@trigger?.cause, command.status()) {
      (some(:interrupt(kind)), _) => result == 128 + kind.number
      (_, some(:exited(code))) if preserve_status and code != 0 => result == code
      (_, some(:killed(number))) if preserve_status => result == 128 + number
      else => result == 124
    }
  }

  // There are just four ways to get the code of Ctrl-C.
  claim if result == 130 {
    command.status() == :exited(130)
      or command.own_status() == :killed(2)
      or @trigger?.cause == :interrupt(:int)
      or preserve_status and @is_overdue_death_by_int()
  }

  if @family.command().own_status() is some(status) { return status.exit_code() }
  if @trigger?.interrupt() is some(kind) { return kind.exit_code() }
  if preserve_status and @family.command().status() is some(status) and status != :exited(0) {
    return status.exit_code()
  }

  timed_out_code
}
