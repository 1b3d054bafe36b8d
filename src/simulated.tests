// A small model of the kernel, in which each process follows a plan. Every call takes some time,
// and a stranger takes over each pid as soon as it's free.
import unix { SignalKind }
import ./family { Family }
import ./host { Host }
import ./ladder
import ./process { Id, Look, Sighting, State, Status }
import ./supervise { Outcome }

pub const wrapper = 10
pub const command = 20

// What a process does about any signal but KILL and CONT.
pub type Reaction = dies | ignores | cleans_up(Duration) | is_protected

// The first plan is the command's, and the others are its children, with the pids that follow.
pub data Plan {
  name: Text = "sh",
  born_at: Duration = 0s,
  exits_at: Duration = forever,
  stops_at: Duration = forever,
  code: u8 = 0,
  reaction: Reaction = :dies,
  leaves_group: Bool = false,
}

pub data Call { at: Duration, pid: Int, kind: SignalKind }

pub data Actor {
  plan: Plan,
  ends_at: Duration,
  status: Status,
  pending: SignalKind? = none,
  is_woken: Bool = false,
  is_reaped: Bool = false,
}

pub data Kernel {
  actors: List<Actor>,
  clock: Duration = 0s,
  interrupts_at: List<Duration> = [],  // These are the times, in order, when the wrapper gets INT.
  delivered: List<Call> = [],
  has_hit_stranger: Bool = false,
}

pub fn Kernel.new(plans: [Plan]) -> Kernel {
  actors = plans.map(plan => Actor { plan, ends_at: plan.exits_at, status: :exited(plan.code) })
  Kernel { actors }
}

pub fn Actor.is_alive(self, at: Duration) -> Bool { @plan.born_at <= at < @ends_at }

fn Actor.end(edit self, at: Duration, status: Status) {
  if at < @ends_at {
    @ends_at = at
    @status = status
  }
}

pub fn Actor.is_stopped(self, at: Duration) -> Bool {
  @is_alive(at) and at >= @plan.stops_at and not @is_woken
}

fn Actor.receive(edit self, kind: SignalKind, at: Duration) {
  if kind is :cont {
    @is_woken = true
    if @pending.take() is some(pending) { @receive(pending, at) }
    return
  }

  if kind is not :kill and @is_stopped(at) {
    @pending = kind
    return
  }

  if kind is :kill or @plan.reaction is :dies { return @end(at, :killed(kind.number)) }
  if @plan.reaction is :cleans_up(time) { @end(at + time, :exited(@plan.code)) }
}

fn Kernel.is_group_in_use(self) -> Bool {
  @actors.any(actor => not actor.is_reaped and not actor.plan.leaves_group)
}

fn Kernel.sight(self, index: Int) -> Sighting {
  actor = @actors[index]
  pid = command + index
  if actor.is_reaped {
    id = Id { pid, start_time: 2 }
    return Sighting { id, name: "stranger", parent: 1, group: pid, state: :running }
  }

  var state: State = if actor.is_alive(@clock) { :running } else { :ended(actor.status) }
  if actor.is_stopped(@clock) { state = :stopped }
  Sighting {
    id: Id { pid, start_time: 1 },
    name: actor.plan.name,
    parent: if index > 0 and @actors[0].is_alive(@clock) { command } else { wrapper },
    group: if actor.plan.leaves_group { pid } else { command },
    state,
  }
}

pub Kernel is Host {
  fn now(edit self) -> Duration {
    @clock += 1us
    @clock
  }

  fn look(edit self, _tracked_pids: [Int]) -> Host.look {
    var look = Look { at: @clock, sightings: Map(), has_children: false }
    for index in 0..@actors.size {
      if @actors[index].plan.born_at > @clock { continue }

      // The kernel doesn't reuse a pid while it still names a group.
      if index == 0 and @actors[0].is_reaped and @is_group_in_use() { continue }
      look.sightings[command + index] = @sight(index)
      if @actors[index].is_alive(@clock) {
        look.has_children = true
      } else {
        @actors[index].is_reaped = true
      }
    }

    if @actors[0].is_reaped { look.command_status = @actors[0].status }
    @clock += 1ms  // So a look is out of date by the time that it's used.
    :ok(look)
  }

  fn new_orphans(self, _tracked_pids: [Int]) -> Host.new_orphans { :ok([]) }

  fn signal(edit self, target: Id, kind: SignalKind) -> Host.signal {
    @clock += 100us
    if target.start_time != 1 { @has_hit_stranger = true }
    edit actor = @actors[target.pid - command]
    if not actor.is_alive(@clock) { return :gone }
    if actor.plan.reaction is :is_protected { return :refused }
    actor.receive(kind, @clock)
    @delivered.push(Call { at: @clock, pid: target.pid, kind })
    :delivered
  }

  fn pause(edit self, longest: Duration) -> Host.pause {
    if @interrupts_at.first() is some(at) and at < @clock + longest {
      @clock = max(@clock, @interrupts_at.remove(0))
      return :interrupted(:int)
    }

    @clock += longest
    :woke
  }
}

pub fn Kernel.supervise(edit self, deadline: Duration, steps: Str) -> Outcome {
  family = Family.new(wrapper, home_group: command, command: @sight(0))
  with Host = edit self { supervise.run(family, deadline, ladder.parse(steps)) }
}
