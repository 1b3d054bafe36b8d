import exec { FakeExec, FakeStreams, Script, Scripts }
import sockets { FakeSignals, Signals }
import system { FakeDisk }
import unix { FakeProcess }
import ./fake_proc { stat_line }

with Fs, Disk, FileInfo, FileControl = FakeDisk.new()
with Exec, Scripts = FakeExec.new(), Net = FakeStreams.new()
with Process, ProcessControl = FakeProcess.new(), Signals = FakeSignals.new()

const pid = 70
const start_time = 999

fn put_in_proc(started: Int, state: Str = "S") {
  Fs.files["/proc/{pid}/stat"] = stat_line("cc", state, start_time: started)
}

// Each of a scan's two passes gets this answer.
fn list_proc_as(answer: Fs.list) {
  for _ in 0..2 { Fs.list.answer_next(answer) }
}

// Returns whether the process that started at `start_time` still remains after a look.
fn remains_after_look() -> Bool {
  Exec.register("make", Script { steps: [:sleep(1h)] })
  :started(child) =
    exec.start_detached(exec.any_program("make"), exec.Start {}) else panic("it's registered")
  first = process.Sighting {
    id: Id { pid, start_time },
    name: "cc",
    parent: 60,
    group: 50,
    state: :running,
  }

  var family = Family.new(60, Home { group: 50, is_callers: false }, first)
  sockets.receive_signals([:chld], signals => {
    kernel = Linux { child, signals, started: Clock.monotonic() }
    answer = with Host = kernel { Host.look(family.live_ids()) }
    :ok(look) = answer else panic("nothing cancels it")
    family.observe(look)
  })

  family.command().remains()
}

type Owner = nobody | itself | other_process | other_thread

test "a process remains unless its pid is free, or can be seen to be another's" {
  owner = each(Owner.all)
  can_read = each(true, false)
  can_list = each(true, false)
  if owner is not :nobody {
    Process.live_pids.push(pid)
    if can_read {
      put_in_proc(if owner is :itself { start_time } else { start_time + 1 })
    }
  }

  // /proc doesn't list a thread, but it can be read there, and it answers to kill.
  names: List<Text> = if owner is :itself | :other_process { ["{pid}"] } else { [] }
  list_proc_as(if can_list { :ok(names) } else { :failed(:denied) })
  expect remains_after_look() == (owner is :itself or owner is not :nobody and not can_read)
}

test "a live process remains, whatever a wait has said of it" (number: process.SignalNumber) {
  Process.live_pids.push(pid)
  put_in_proc(start_time, each("R", "S", "D", "T", "t"))
  list_proc_as(:ok(["{pid}"]))
  Exec.reap.answer_next(:killed(pid, number))
  expect remains_after_look()
}
