import sockets { FakeSignals, Signals }
import tasks
import unix { SignalKind }

with Signals = FakeSignals.new()

test "it runs out after 5 s of stalling, once the deadline has passed or it's told to stop" {
  (time_left, signal, stalls_at, gives_up_at) = each<(
    Duration,
    (Duration, SignalKind)?,
    Duration,
    Duration,
  )>(
    (1s, none, 0s, 5s),
    (8s, none, 0s, 8s),
    (1s, none, 20s, 25s),
    (1m, some((2s, SignalKind.term)), 0s, 5s),
    (1m, some((9s, SignalKind.usr1)), 0s, 9s),
    (1m, some((2s, SignalKind.chld)), 0s, 1m),
    (1m, some((2s, SignalKind.tstp)), 0s, 1m),
  )

  if signal is some((at, kind)) { Signals.after(at, kind) }
  sockets.receive_signals([:term, :usr1, :chld, :tstp], signals => {
    began = Clock.monotonic()
    var patience = Patience.new(signals, time_left)
    while not patience.has_run_out(began + stalls_at) { _ = tasks.sleep(100ms) }
    expect gives_up_at <= Clock.monotonic() - began <= gives_up_at + 200ms
  })
}

test "after a run, it goes by that run's deadline, and by a signal that the run took" {
  (time_left, was_told_to_stop, gives_up_at) = each((8s, false, 8s), (1m, true, 5s))
  sockets.receive_signals([:term], signals => {
    began = Clock.monotonic()
    var patience = Patience.new(signals, time_left: each(1s, 1h))
    patience.catch_up(time_left, was_told_to_stop)
    while not patience.has_run_out(began) { _ = tasks.sleep(100ms) }
    expect gives_up_at <= Clock.monotonic() - began <= gives_up_at + 200ms
  })
}
