// The history of one process that belongs to the command.
import unix { SignalKind }
import ./process { Id, Look, Sighting, Status }

pub data End { at: Duration, status: Status? }

// A step's signal, as it went to one process. Steps are numbered from 1.
pub data Signal { step: Int, kind: SignalKind, at: Duration }

pub type Fate =
  | natural                 // It ended, and no signal from the ladder had a part in that.
  | killed_by(step: Int)    // Its status shows that it died of this step's signal.
  | ended_after(step: Int)  // It got this step's signal, and exited or left no status to go by.
  | spared                  // It was left running on purpose.
  | survived

pub type Member {
  pub readonly id: Id,
  pub readonly name: Text,
  pub readonly parent: Int,
  pub readonly was_seen_alive: Bool,
  pub readonly is_stopped: Bool = false,
  pub readonly left_group_at: Duration? = none,
  pub readonly spared_at: Duration? = none,
  pub readonly end: End? = none,
  pub received: List<Signal> = [],
  pub refused: List<Signal> = [],  // The kernel wouldn't deliver these, as to a process under sudo.
  pub wakes: List<Signal> = [],
}

pub fn Member.new(first: Sighting) -> Member {
  Member {
    id: first.id,
    name: first.name,
    parent: first.parent,
    was_seen_alive: first.state is not :ended(_),
    is_stopped: first.state is :stopped,
  }
}

pub fn Member.is_alive(self) -> Bool { @end is none }

pub fn Member.is_spared(self) -> Bool { @spared_at is not none }

// Whether the ladder still has to deal with it.
pub fn Member.remains(self) -> Bool { @is_alive() and not @is_spared() }

pub fn Member.spare(edit self, at: Duration) { @spared_at = at }

pub spec fn Member.is_spared_form_of(self, earlier: Member) -> Bool {
  @spared_at is not none and self == Member { ..earlier, spared_at: @spared_at, name: @name }
}

pub fn Member.note_name(edit self, name: Str) { @name = name }

pub fn Member.status(self) -> Status? { @end?.status }

pub fn Member.has_had(self, step: Int) -> Bool {
  claim if result {
    @received.any(signal => signal.step == step) or @refused.any(signal => signal.step == step)
  }

  @received.last()?.step == step or @refused.last()?.step == step
}

pub fn Member.is_due(self, step: Int) -> Bool { @remains() and not @has_had(step) }

// A status can come later than the end, when a zombie is orphaned and the supervisor reaps it.
pub fn Member.note_end(edit self, at: Duration, status: Status?) {
  @is_stopped = false
  @end = End { at: @end?.at else at, status: @status() else status }
}

// Returns none if the pid is free, or now belongs to another process.
pub fn Member.find_in(self, look: Look) -> read Sighting? {
  from look

  sighting = try look.sightings.get(@id.pid)
  if sighting.id == @id { sighting } else { none }
}

pub fn Member.observe(edit self, look: Look, home_group: Int) {
  claim @id == old @id and @received == old @received and @refused == old @refused
  claim @spared_at == old @spared_at

  // A member has ended if another process has its pid, and remains if it's there itself.
  claim if look.sightings.get(@id.pid) is some(seen) and not look.hidden.has(@id.pid) {
    (@end is none) == (seen.id == @id and seen.state is not :ended(_) and old @status() is none)
  }

  // It counts as stopped just while it's seen to be.
  claim if look.shows(@id) and old @status() is none {
    @is_stopped == (look.sightings[@id.pid].state is :stopped)
  }

  // It only ends when a look shows that it has, or that its pid is free or another's.
  claim if old @end is none and look.hidden.has(@id.pid) and not look.shows(@id) { @end is none }

  // Its status is the first that a look has shown for it.
  claim if old @status() is not none { @end == old @end }
  claim every status: Status {
    if old @status() is none { (@status() == status) == look.shows_status(@id, status) }
  }

  if @status() is not none { return }  // It has been reaped, so it's over for good.
  sighting = @find_in(look) else {
    if not look.hidden.has(@id.pid) { @note_end(look.at, none) }
    return
  }

  if sighting.state is :ended(status) { return @note_end(look.at, status) }

  // A process can look dead for an instant, while one of its other threads calls exec.
  @end = none
  @name = sighting.name
  @parent = sighting.parent
  @is_stopped = sighting.state is :stopped
  if sighting.group != home_group and @left_group_at is none { @left_group_at = look.at }
}

pub fn Member.fate(self) -> Fate {
  claim (result is :survived) == (@end is none and @spared_at is none)
  claim (result is :spared) == (@end is none and @spared_at is not none)
  claim if @end is not none and @received.is_empty() { result is :natural }

  // A step is only blamed if its signal reached the process.
  claim if result is :ended_after(step) {
    any signal in @received { signal.step == step }
  }

  claim if result is :killed_by(step) {
    any signal in @received {
      signal.step == step and @status() == :killed(signal.kind.number)
    }
  }

  // A process that could act on a signal from the ladder never counts as a natural exit.
  claim if result is :natural {
    every signal in @received { signal.kind is :kill and @status() != :killed(9) }
  }

  end = @end else return if @is_spared() { :spared } else { :survived }

  // A process may block a signal or clean up slowly, and die of it after later steps have come.
  if end.status is some(:killed(number))
      and @received.last_where(signal => signal.kind.number == number) is some(fatal) {
    return :killed_by(fatal.step)
  }

  // Any other status shows that the process was already exiting when KILL arrived.
  latest = @received.last_where(signal => signal.kind is not :kill or end.status is none)
    else return :natural
  :ended_after(latest.step)
}

// Returns the status that it came to by itself, or none if the ladder had to deal with it.
pub fn Member.own_status(self) -> Status? {
  claim if @received.is_empty() and @refused.is_empty() { result == @status() }
  claim if result is some(status) {
    @status() == status
      and @refused.is_empty()
      and every signal in @received { signal.kind is :kill and status != :killed(9) }
  }

  if @fate() is :natural and @refused.is_empty() { @status() } else { none }
}
