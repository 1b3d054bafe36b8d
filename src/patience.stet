// Says how long the wrapper waits for a reader.
import sockets { SignalQueue }
import ./linux { is_request_to_stop }

const longest_stall = 5s

pub type Patience { signals: read SignalQueue, deadline: MonotonicTime, was_told_to_stop: Bool }

pub fn Patience.new(signals: SignalQueue, time_left: Duration) -> Patience {
  Patience { signals, deadline: Clock.monotonic() + time_left, was_told_to_stop: false }
}

// A run's deadline counts from the command's start, and the run takes the signals that come
// meanwhile off the queue. So this has to be told of both afterward.
pub fn Patience.catch_up(edit self, time_left: Duration, was_told_to_stop: Bool) {
  @deadline = Clock.monotonic() + time_left
  @was_told_to_stop |= was_told_to_stop
}

// Whether to give up on an output that has taken nothing since that time.
pub fn Patience.has_run_out(edit self, stalled_since: MonotonicTime) -> Bool {
  claim last Clock.monotonic returned now
    and result == ((@was_told_to_stop or now >= @deadline) and now - stalled_since >= 5s)
  claim @deadline == old @deadline
  claim @was_told_to_stop
    == (old @was_told_to_stop
      or any SignalQueue.next(_, _) returned some(kind) { kind is not :chld | :tstp })

  while not @was_told_to_stop and @signals.next(wait: 0s) is some(kind) {
    @was_told_to_stop = is_request_to_stop(kind)
  }

  now = Clock.monotonic()
  (@was_told_to_stop or now >= @deadline) and now - stalled_since >= longest_stall
}
