// Starts the command, and provides Host from the real kernel.
import exec { ChildId, Exec }
import sockets { SignalQueue }
import system { FsError }
import tasks
import unix { Process, ProcessControl, SignalKind }
import ./family { Family, Home }
import ./host { Host }
import ./process { Id, Look, Pid, Status, is_by_pid }
import ./procfs

pub type StartError = not_found | not_runnable | cannot_start(FsError) | cannot_watch

// Orphans may end as fast as they're reaped, and that mustn't hold up the ladder.
const most_reaped_unseen = 1000

const interval_while_stopping = 100us

pub type Linux { child: ChildId, signals: read SignalQueue, started: MonotonicTime }

pub fn is_request_to_stop(kind: SignalKind) -> Bool { kind is not :chld | :tstp }

// Returns the signals that the queue for `start` has to catch. Most would otherwise end the
// supervisor, and leave the command with no limit.
pub fn signals_to_catch(is_foreground: Bool) -> List<SignalKind> {
  SignalKind.all.filter(kind => match kind {
    :winch | :cont => false     // These do no harm.
    :tstp => not is_foreground  // Ctrl-Z is ignored if it would suspend the wrapper alone.
    else => kind.can_be_received
  })
}

// Returns options that give a child all of this process's streams, descriptors and variables.
pub fn passing_everything() -> exec.Start {
  // The runtime leaves these out unless they're named, and the command may be a Stet build.
  variables = Env.names().filter(name => name.starts_with("STET_")).filter_map(name => {
    exec.EnvVar { name: system.any_setting(name), value: try Env.get_any(name) }
  })

  exec.Start {
    input: :inherit,
    output: :inherit,
    error: :inherit,
    passes_inherited_fds: true,
    settings: variables,
  }
}

// Returns the leader of a new process group, for the command to join. It's already dead, so no
// signal to the group matters to it, but the group can be joined until it's reaped.
fn start_group() -> exec.Child {
  command = exec.any_program("/proc/self/exe", ["--help"])  // Any harmless program would do.
  leader = match exec.start(command, exec.Start { group: :new_group }) {
    :started(started) => started
    :not_runnable | :failed(:missing) => fail StartError.cannot_watch
    :failed(cause) => fail StartError.cannot_start(cause)
  }

  _ = Exec.signal(leader, :kill, group: false)
  _ = Exec.wait_without_reaping(leader)
  leader
}

// Starts the command in a new process group, unless it needs the caller's for the terminal.
pub fn start(command: Command, is_foreground: Bool, signals: SignalQueue) -> (Linux, Family) {
  // Orphans are adopted from the first moment.
  claim before exec.start_detached(_, _) { Exec.adopt_orphans returned :done }

  // The command leads no group or session, so it's free to start one. It's in the caller's group
  // only in the foreground.
  claim before exec.start_detached(_, options) {
    if is_foreground { options.group is :inherit } else { options.group is :join(_) }
  }

  // The family only takes a group for its own if that was made for the command.
  claim before Family.new(_, home, _) {
    every exec.start_detached(_, options) returned _ {
      options.group == if home.is_callers { :inherit } else { :join(home.group) }
    }
  }

  // The family starts from this process and the child that it has just started.
  claim before Family.new(supervisor, _, first) {
    Process.pid() returned supervisor and any exec.start_detached(_, _) returned :started(child) {
      Exec.pid(child) returned first.id.pid
    }
  }

  claim if succeeds {
    last Family.new returned family and identical(family, result.1)
  }

  claim if succeeds {
    any exec.start_detached(_, _) returned :started(child) { child == result.0.child }
  }

  if not procfs.shows_this_process() or Exec.adopt_orphans() is not :done {
    fail StartError.cannot_watch
  }

  // If this function fails, dropping the leader kills its whole group.
  leader = if is_foreground { none } else { start_group() }
  group = if leader is some(it) { Exec.pid(it) } else { Process.identity().process_group }
  var options = exec.Start {
    ..passing_everything(),
    group: if is_foreground { :inherit } else { :join(group) },
  }

  options.settings.push(exec.unset("ESCALATE_STAND_IN"))

  // A child that isn't detached is killed when the supervisor ends, even if the ladder has no KILL.
  child = match exec.start_detached(command, options) {
    :started(started) => started
    :failed(:missing) => fail StartError.not_found
    :not_runnable | :failed(:denied | :is_folder) => fail StartError.not_runnable
    :failed(cause) => fail StartError.cannot_start(cause)
  }

  started = Clock.monotonic()

  // The child hasn't been reaped, so its pid can't have been reused.
  first = procfs.sight(Pid(Exec.pid(child))) else {
    _ = Exec.signal(child, :kill, group: false)
    fail StartError.cannot_watch
  }

  // It's reaped before the first look, which would take it for one of the command's.
  if leader is some(it) { _ = exec.wait_for_end(it) }

  home = Home { group, is_callers: is_foreground }
  (Linux { child, signals, started }, Family.new(Process.pid(), home, first))
}

// Whether each status is one that reaping gave, for a process that was then found to be gone.
spec fn has_only_reaped_statuses(look: Look) -> Bool {
  every pid, seen in look.sightings {
    (if seen.state is :ended(some(_)) { may_be_there(seen.id) returned false })
      and match seen.state {
        :ended(some(:exited(code))) => Exec.reap returned :exited(pid, Int(code))
        :ended(some(:killed(number))) => Exec.reap returned :killed(pid, number)
        else => true
      }
  }
}

// Reaps the orphans that have ended, and puts their statuses in the look.
fn reap_orphans(edit look: Look) {
  claim if is_by_pid(old look.sightings) { is_by_pid(look.sightings) }
  claim if (every _, seen in old look.sightings { seen.state is not :ended(some(_)) }) {
    has_only_reaped_statuses(look)
  }

  for _ in 0..look.sightings.size + most_reaped_unseen {
    (pid, status) = match Exec.reap() {
      :exited(pid, code) => (pid, Status.exited(u8(code)))
      :killed(pid, number) => (pid, Status.killed(number))
      :none_exited | :busy | :failed(_) => return  // The next look tries again.
    }

    // The supervisor is the tracer of a child that has asked for one. Each stop of that child's is
    // then reported as if its signal had killed it.
    if edit look.sightings.get(pid) is some(sighting) and not may_be_there(sighting.id) {
      sighting.state = :ended(status)
    }
  }
}

// An error counts as a yes, so that a run never ends on a guess.
fn has_orphans() -> Bool {
  Exec.adopted() is not :ok([]) or Exec.unreaped() is not :ok([])
}

// A pid that's in use may have gone to a thread, which /proc doesn't list but does let be read.
fn may_be_there(id: Id) -> Bool {
  if procfs.sight(id.pid) is some(seen) { seen.id == id } else { Process.is_alive(id.pid) }
}

fn is_seen_alive(child: ChildId) -> Bool {
  Pid.of(Exec.pid(child)) is some(pid) and procfs.sight(pid)?.state is some(:running | :stopped)
}

// Returns a child's status just once, after it has ended.
pub fn reap(child: ChildId) -> Status? {
  claim before Exec.wait(waited) { waited == child and is_seen_alive(child) returned false }
  claim Exec.wait called
    or Exec.has_ended(child) returned false
    or is_seen_alive(child) returned true
  claim match result {
    some(:exited(code)) => Exec.wait returned :exited(Int(code))
    some(:killed(number)) => Exec.wait returned :killed(number)
    none => Exec.wait never returned :exited(_) | :killed(_)
  }

  // `has_ended` is also true from when a child first stops for its tracer, and a wait would hang.
  if not Exec.has_ended(child) or is_seen_alive(child) { return none }
  match Exec.wait(child) {
    :exited(code) => :exited(u8(code))
    :killed(number) => :killed(number)
    :stopped(_) => none  // `reap_orphans` has met such a stop, and gets the status too.
    :closed => none
    :timed_out | :canceled | :malformed => panic("the wait for a child that has ended is instant")
  }
}

pub Linux is Host {
  fn now(self) -> Duration {
    claim last Clock.monotonic returned time and result == time - @started

    Clock.monotonic() - @started
  }

  fn look(self, tracked: [Id]) -> Host.look {
    claim before reap(child) { child == @child and reap never called }
    claim result is :ok(look) and last reap returned status and look.command_status == status
    claim result is :ok(look) and has_only_reaped_statuses(look)

    // The supervisor has no child only if the kernel says so. The order matters, since a process
    // that ends between two of these questions mustn't slip through both.
    claim result is :ok(look)
      and (look.has_children or Exec.adopted returned :ok([]) and Exec.unreaped returned :ok([]))
    claim before Exec.adopted() { Exec.has_ended(@child) returned true }
    claim before Exec.unreaped() { Exec.adopted called }

    // If /proc can't be listed, as when memory is short, the tracked processes count as hidden.
    // They can still be signaled.
    sightings = procfs.scan() catch _ { Map() }
    unlisted = tracked.filter(id => not sightings.has(id.pid) and may_be_there(id))
    hidden = Set.of(unlisted.map(id => Int(id.pid)))
    var look = Look { at: 0s, sightings, hidden, has_children: true }
    reap_orphans(edit look)
    look.has_children = not Exec.has_ended(@child) or has_orphans()
    look.command_status = reap(@child)
    look.at = Clock.monotonic() - @started
    :ok(look)
  }

  fn survey(self) -> Host.survey {
    sightings = procfs.scan() catch _ { Map() }  // The next look finds what this can't.
    :ok(sightings)
  }

  fn new_orphans(self, tracked_pids: [Int]) -> Host.new_orphans {
    // Each is one that the kernel lists as the supervisor's own child.
    claim result is :ok(orphans)
      and (orphans.is_empty()
        or last Exec.adopted returned :ok(pids)
          and every orphan in orphans { pids.has(orphan.id.pid) })

    :ok(pids) = Exec.adopted() else return :ok([])  // The next look finds what this can't.
    tracked = Set.of(tracked_pids)
    :ok(pids.filter_map(pid => if tracked.has(pid) { none } else { procfs.sight(Pid(pid)) }))
  }

  fn title(self, target: Id) -> Host.title { :ok(procfs.title(target)) }

  fn has_other_children(self, known: [Id]) -> Host.has_other_children {
    // It only says no if the kernel lists no other live child, and after that none to be reaped.
    claim result is :ok(has_others)
      and (has_others
        or last Exec.adopted returned :ok(pids)
          and (every pid in pids {
            any id in known { id.pid == pid and may_be_there(id) returned true }
          })
          and Exec.unreaped returned :ok([]))
    claim before Exec.unreaped() { Exec.adopted called }
    claim Exec.adopted.calls.size == 1 and Exec.reap never called

    :ok(pids) = Exec.adopted() else return :ok(true)
    by_pid = Map.of(known, id => (Int(id.pid), id))
    are_all_known = pids.all(pid => by_pid.get(pid) is some(id) and may_be_there(id))

    // One that forked and exited in time to miss that list is still there to be reaped.
    :ok(not are_all_known or Exec.unreaped() is not :ok([]))
  }

  fn signal(self, target: Id, kind: SignalKind) -> Host.signal {
    claim before ProcessControl.signal_exact(pid, start_time, what) {
      pid == target.pid and start_time == target.start_time and what == kind
    }

    claim (result is :delivered) == (ProcessControl.signal_exact returned :done)

    // Only a process that has exited is passed over, and never by KILL.
    claim ProcessControl.signal_exact called
      or kind is not :kill and procfs.has_exited(target.pid) returned true

    // The kernel would accept the signal and drop it, and the step would then get the blame.
    if kind is not :kill and procfs.has_exited(target.pid) { return :gone }
    match ProcessControl.signal_exact(target.pid, target.start_time, kind) {
      :done => :delivered
      :failed(:missing) => :gone
      :failed(_) => :refused
    }
  }

  fn wait_for_stop(self, target: Id, until: Duration) -> Host.wait_for_stop {
    while Clock.monotonic() - @started < until and procfs.is_active(target) {
      _ = tasks.sleep(interval_while_stopping)
    }

    :done
  }

  fn sleep(self, longest: Duration) -> Host.sleep {
    // However many signals it passes over, its waits end when `longest` is up.
    claim before SignalQueue.next(_, wait) {
      Clock.monotonic.calls.first()?.result is some(began)
        and last Clock.monotonic returned now
        and wait == began + longest - now
    }

    // It's interrupted just when a signal other than CHLD or TSTP comes.
    claim if result is :interrupted(kind) {
      kind is not :chld | :tstp and last SignalQueue.next returned some(kind)
    }

    claim every SignalQueue.next(_, _) returned signal {
      if signal is some(kind) and kind is not :chld | :tstp { result == :interrupted(kind) }
    }

    until = Clock.monotonic() + longest

    // While the command runs, its orphans can wait for the next regular look.
    while @signals.next(wait: until - Clock.monotonic()) is some(kind) {
      if is_request_to_stop(kind) { return :interrupted(kind) }
      if Exec.has_ended(@child) or Clock.monotonic() >= until { break }
    }

    :woke
  }
}
