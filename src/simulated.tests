// A small model of the kernel, in which each process follows a plan. Every call takes some time,
// and a stranger takes over each pid as soon as it's free.
import unix { SignalKind }
import ./family { Family, Home }
import ./host { Host }
import ./ladder
import ./outcome { Outcome }
import ./process { Id, Look, Sighting, State, Status, Title }
import ./supervise { Leftovers }

pub const supervisor = 10
const home = Home { group: 19, is_callers: false }
pub const command = 20

// This is time enough for a look, and for a signal to each process.
pub const moment = 5ms

// What a process does about any signal but KILL, STOP and CONT.
pub type Reaction = dies | ignores | cleans_up(Duration) | is_protected

// The first plan is the command's, and the others are its descendants', with the pids that follow.
pub data Plan {
  name: Text = "sh",
  arguments: List<Text> = [],
  renamed: (Duration, Text)? = none,  // From this time on, it has this name.
  parent: Int = 0,  // This is the index of an earlier plan. If that has ended, there's no birth.
  is_daemon: Bool = false,  // It's forked twice, and so is an orphan from the start.
  born_at: Duration = 0s,
  exits_at: Duration = forever,
  stops_at: Duration = forever,
  code: u8 = 0,
  reaction: Reaction = :dies,
  leaves_group: Bool = false,
  starts_session: Bool = false,     // That also starts a group.
  stop_takes: Duration = 0s,        // It can still run for this long after STOP.
  reaps_children: Bool = true,      // If not, they stay as zombies until it ends.
  hidden_from: Duration = forever,  // Between these times /proc can't be read for it.
  hidden_until: Duration = forever,
}

// `is_for_hold` marks a STOP, and a CONT that only undoes one.
pub data Call { at: Duration, pid: Int, kind: SignalKind, is_for_hold: Bool }

// A time for which STOP kept a process from running, and so put off its end, if that was due.
pub data Hold { from: Duration, until: Duration = forever, end_due_at: Duration }

pub data Actor {
  plan: Plan,
  ends_at: Duration,
  status: Status,
  group: Int = home.group,
  session: Int = supervisor,
  pending: SignalKind? = none,
  holds: List<Hold> = [],
  woken_at: Duration = forever,   // This ends the stop that's in its plan.
  doomed_at: Duration = forever,  // This is when it acted on the signal that ends it.
  is_born: Bool = false,
  is_reaped: Bool = false,
  is_status_told: Bool = false,  // The supervisor has been given its status.
}

pub data Kernel {
  actors: List<Actor>,
  clock: Duration = 0s,
  interrupts_at: List<Duration> = [],  // These are the times, in order, when the wrapper gets INT.
  delivered: List<Call> = [],
  has_hit_stranger: Bool = false,
  told_of_end_at: Duration? = none,  // This is when a look gave the command's status.
}

pub fn Kernel.new(plans: [Plan]) -> Kernel {
  actors = plans.map(plan => Actor { plan, ends_at: plan.exits_at, status: :exited(plan.code) })
  var kernel = Kernel { actors }
  kernel.advance(0s)
  kernel
}

pub fn Actor.is_alive(self, at: Duration) -> Bool { @is_born and @plan.born_at <= at < @ends_at }

fn Actor.is_hidden(self, at: Duration) -> Bool {
  @is_born and not @is_reaped and @plan.hidden_from <= at < @plan.hidden_until
}

pub fn Actor.name(self, at: Duration) -> Text {
  if @plan.renamed is some((from, name)) and from <= at { name } else { @plan.name }
}

fn Actor.start_time(self) -> Int { @plan.born_at.micros() }

fn Actor.end(edit self, now: Duration, at: Duration, status: Status) {
  if at < @ends_at {
    @doomed_at = now
    @ends_at = at
    @status = status
  }
}

fn Actor.is_held_at(self, at: Duration) -> Bool { @holds.any(hold => hold.from <= at < hold.until) }

pub fn Actor.is_stopped(self, at: Duration) -> Bool {
  @is_alive(at) and (@plan.stops_at <= at < @woken_at or @is_held_at(at))
}

// Whether it has had STOP, and no CONT since.
pub fn Actor.is_held(self) -> Bool { @holds.last()?.until == forever }

fn Actor.receive(edit self, kind: SignalKind, at: Duration) {
  if kind is :stop {
    if @is_held() { return }
    from = at + @plan.stop_takes
    @holds.push(Hold { from, end_due_at: @ends_at })
    if @ends_at > from { @ends_at = forever }
    return
  }

  if kind is :cont {
    if at >= @plan.stops_at { @woken_at = min(@woken_at, at) }
    if @is_held() {
      edit hold = @holds[@holds.size - 1]
      hold.until = at
      @ends_at = max(hold.end_due_at, at + 1us)
    }

    if @pending.take() is some(pending) { @receive(pending, at) }
    return
  }

  if kind is not :kill and @is_stopped(at) {
    @pending = kind
    return
  }

  if kind is :kill or @plan.reaction is :dies { return @end(at, at, :killed(kind.number)) }
  if @plan.reaction is :cleans_up(time) { @end(at, at + time, :exited(@plan.code)) }
}

// Returns the index of this actor's parent at that time, or none if that's the supervisor.
pub fn Kernel.parent_of(self, index: Int, at: Duration) -> Int? {
  plan = @actors[index].plan
  if index == 0 or plan.is_daemon or not @actors[plan.parent].is_alive(at) { return none }
  plan.parent
}

// Linux sends HUP to a group that becomes orphaned while any of it is stopped. It's orphaned unless
// one of it has a parent in another group of the same session.
pub fn Kernel.is_orphaned(self, group: Int, at: Duration) -> Bool {
  for index, actor in @actors {
    if actor.group != group or not actor.is_alive(at) { continue }
    match @parent_of(index, at) {
      some(parent) => if @actors[parent].group != group
          and @actors[parent].session == actor.session {
        return false
      }
      none => if actor.session == supervisor { return false }
    }
  }

  true
}

// Lets time pass, in which processes are born, and are reaped by parents other than the supervisor.
fn Kernel.advance(edit self, time: Duration) {
  @clock += time
  for index in 0..@actors.size {
    plan = @actors[index].plan
    if not @actors[index].is_born {
      if plan.born_at > @clock { continue }
      if index > 0 and not @actors[plan.parent].is_alive(plan.born_at) { continue }
      if @actors[plan.parent].is_held_at(plan.born_at) {
        @actors[index].plan.born_at = @clock + 1us
        continue
      }

      @actors[index].is_born = true
      pid = command + index
      parent = @actors[plan.parent]
      @actors[index].group = if plan.leaves_group or plan.starts_session {
        pid
      } else {
        parent.group
      }

      @actors[index].session = if plan.starts_session { pid } else { parent.session }
    }

    ends_at = @actors[index].ends_at
    if ends_at <= @clock and @parent_of(index, ends_at) is some(parent) {
      @actors[index].is_reaped |= @actors[parent].plan.reaps_children
    }
  }
}

// Returns what /proc shows under this actor's pid, which never includes a status.
fn Kernel.sight(self, index: Int) -> Sighting? {
  actor = @actors[index]
  pid = command + index
  if not actor.is_born or actor.is_hidden(@clock) { return none }
  if actor.is_reaped {
    // The kernel doesn't reuse a pid while it still names a group.
    if @actors.any(other => other.is_born and not other.is_reaped and other.group == pid) {
      return none
    }

    id = Id { pid, start_time: actor.ends_at.micros() + 1 }
    return Sighting { id, name: "stranger", parent: 1, group: pid, state: :running }
  }

  var state: State = if actor.is_alive(@clock) { :running } else { :ended(none) }
  if actor.is_stopped(@clock) { state = :stopped }
  Sighting {
    id: Id { pid, start_time: actor.start_time() },
    name: actor.name(@clock),
    parent: if @parent_of(index, @clock) is some(parent) { command + parent } else { supervisor },
    group: actor.group,
    state,
  }
}

fn Kernel.scan(self) -> Map<Int, Sighting> {
  var sightings = Map<Int, Sighting>()
  for index in 0..@actors.size {
    if @sight(index) is some(sighting) { sightings[command + index] = sighting }
  }

  sightings
}

// Reaps the supervisor's own children that have ended. Each status is told just once.
fn Kernel.reap(edit self, edit look: Look) {
  for index in 0..@actors.size {
    if @parent_of(index, @clock) is not none { continue }
    edit actor = @actors[index]
    if not actor.is_born or actor.is_reaped or actor.is_alive(look.at) { continue }
    actor.is_reaped = true
    if index == 0 {
      look.command_status = actor.status
      @told_of_end_at = look.at
      actor.is_status_told = true
    } else if edit look.sightings.get(command + index) is some(sighting) {
      sighting.state = :ended(actor.status)
      actor.is_status_told = true
    }
  }
}

pub Kernel is Host {
  fn now(edit self) -> Duration {
    @advance(1us)
    @clock
  }

  fn look(edit self, tracked: [Id]) -> Host.look {
    tracked_pids = tracked.map(id => Int(id.pid))
    var look = Look {
      at: @clock,
      sightings: @scan(),
      hidden: Set.of(tracked_pids.filter(pid => @actors[pid - command].is_hidden(@clock))),
      has_children: @actors.any(actor => actor.is_alive(@clock)),
    }

    @reap(edit look)
    @advance(1ms)  // So a look is out of date by the time that it's used.
    :ok(look)
  }

  fn survey(edit self) -> Host.survey {
    sightings = @scan()
    @advance(1ms)
    :ok(sightings)
  }

  fn new_orphans(self, tracked_pids: [Int]) -> Host.new_orphans {
    var orphans = List<Sighting>()
    for index in 1..@actors.size {
      if not @actors[index].is_alive(@clock) or tracked_pids.has(command + index) { continue }
      if @sight(index) is some(seen) and seen.parent == supervisor { orphans.push(seen) }
    }

    :ok(orphans)
  }

  fn title(edit self, target: Id) -> Host.title {
    @advance(20us)
    index = target.pid - command
    if @sight(index)?.id != target { return :ok(none) }
    :ok(Title { name: @actors[index].name(@clock), arguments: @actors[index].plan.arguments })
  }

  fn has_other_children(self, known: [Id]) -> Host.has_other_children {
    for index, actor in @actors {
      if not actor.is_born or actor.is_reaped or @parent_of(index, @clock) is not none { continue }
      id = Id { pid: command + index, start_time: actor.start_time() }
      if not actor.is_alive(@clock) or not known.has(id) { return :ok(true) }
    }

    :ok(false)
  }

  fn signal(edit self, target: Id, kind: SignalKind) -> Host.signal {
    @advance(100us)
    edit actor = @actors[target.pid - command]
    if target.start_time != actor.start_time() { @has_hit_stranger = true }
    if not actor.is_alive(@clock) { return :gone }
    if actor.plan.reaction is :is_protected { return :refused }
    is_for_hold = kind is :stop
      or kind is :cont and actor.is_held() and not (actor.plan.stops_at <= @clock < actor.woken_at)
    actor.receive(kind, @clock)
    @delivered.push(Call { at: @clock, pid: target.pid, kind, is_for_hold })
    :delivered
  }

  fn wait_for_stop(edit self, target: Id, until: Duration) -> Host.wait_for_stop {
    actor = @actors[target.pid - command]
    held = actor.holds.last() else panic("it would wait for a process that has had no STOP")
    if not actor.is_stopped(@clock) {
      @advance(max(min(min(held.from, actor.ends_at), until) - @clock, 0s))
    }

    :done
  }

  fn sleep(edit self, longest: Duration) -> Host.sleep {
    if @interrupts_at.first() is some(at) and at < @clock + longest {
      @advance(max(@interrupts_at.remove(0) - @clock, 0s))
      return :interrupted(:int)
    }

    @advance(longest)
    :woke
  }
}

pub fn Kernel.supervise(
  edit self,
  deadline: Duration,
  steps: Str,
  leftovers: Leftovers = Leftovers {},
) -> Outcome {
  first = @sight(0) else panic("a command that's hidden from the start isn't supervised")
  family = Family.new(supervisor, home, command: first)
  with Host = edit self {
    supervise.run(family, deadline, ladder.parse(steps), leftovers)
  }
}
