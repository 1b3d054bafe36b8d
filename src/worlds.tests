// A world is a generated family, with a ladder and options. This runs one on the simulated kernel.
import unix { SignalKind }
import ./ladder { Step }
import ./outcome { Outcome }
import ./simulated { Kernel, Plan, Reaction }
import ./supervise { Leftovers, Linger }

// Generated times lie on a coarse grid, or just off it, so that events often race with a step.
pub data Time { quarters: Quarters, is_just_after: Bool }
pub type Quarters = Int where 0 <= it <= 12

fn Time.duration(self) -> Duration {
  250ms * @quarters + if @is_just_after { 600us } else { 0s }
}

pub type Temper = dies | ignores | cleans_up(Time) | is_protected

pub data Life {
  parent: u8,
  is_daemon: Bool,
  born: Time?,
  exits: Time?,
  stops: Time?,
  temper: Temper,
  code: u8,
  leaves_group: Bool,
  starts_session: Bool,
  is_slow_to_stop: Bool,
  reaps_children: Bool,
  hidden: (Time, Time?)?,  // This says from when, and for how long.
  is_agent: Bool,          // It starts with the name that's to be spared.
  renamed: Time?,          // At this time it loses that name, or takes it.
}

pub type Lives = List<Life> where 1 <= it.size <= 5

pub type PoliteSignal = int | hup | term
pub type Rungs = List<(PoliteSignal, Time)> where 1 <= it.size <= 3
pub type Interrupts = List<Time> where it.size <= 3

pub data World {
  lives: Lives,
  rungs: Rungs,
  kills: Bool,
  interrupts: Interrupts,
  linger: Time?,
  spares: Bool,
}

fn Life.plan(self, index: Int) -> Plan {
  born_at = if index == 0 { 0s } else { @born?.duration() else 0s }
  reaction: Reaction = match @temper {
    :dies => :dies
    :ignores => :ignores
    :cleans_up(time) => :cleans_up(time.duration())
    :is_protected => :is_protected
  }

  // The supervisor refuses a command that it can't see at the start.
  hidden_from = max(@hidden?.0.duration() else forever, if index == 0 { 1us } else { 0s })
  (name, new_name) = if @is_agent { ("agent", "sh") } else { ("sh", "agent") }
  Plan {
    name,
    renamed: @renamed.map(time => (time.duration(), copy new_name)),
    parent: Int(@parent) % max(index, 1),
    is_daemon: @is_daemon,
    born_at,
    exits_at: born_at + (@exits?.duration() else forever),
    stops_at: @stops?.duration() else forever,
    code: @code,
    reaction,
    leaves_group: @leaves_group,
    starts_session: @starts_session,
    stop_takes: if @is_slow_to_stop { 200us } else { 0s },
    reaps_children: @reaps_children,
    hidden_from,
    hidden_until: hidden_from + (@hidden?.1?.duration() else forever),
  }
}

pub fn sparing(linger: Linger?) -> Leftovers {
  Leftovers { linger, names_to_spare: ["other", "agent"] }
}

// A finished run. `due` is when its ladder ought to start.
pub data Run { kernel: Kernel, steps: List<Step>, due: Duration, spares: Bool, outcome: Outcome }

pub const deadline = 1s

pub fn World.run(self) -> Run {
  var steps = @rungs.map(((signal, grace)) => Step {
    signal: SignalKind.from_name(signal.name) else panic("each is a signal's name"),
    grace: grace.duration(),
  })

  if @kills { steps.push(Step { signal: :kill, grace: 0s }) }
  var kernel = Kernel.new(List.filled_by(@lives.size, index => @lives[index].plan(index)))
  kernel.interrupts_at = @interrupts.map(time => time.duration()).sorted()
  var due = min(deadline, kernel.interrupts_at.first() else forever)
  written = steps.map(step => "{step.signal.name}:{step.grace.micros()}us").join(",")
  linger = @linger?.duration()
  outcome = kernel.supervise(
    deadline,
    written,
    if @spares { sparing(linger) } else { Leftovers { linger } },
  )
  if kernel.told_of_end_at is some(at) and linger is some(length) { due = min(due, at + length) }
  Run { kernel, steps, due, spares: @spares, outcome }
}
