// The history of one process that belongs to the command.
import ./process { Id, Look, Sighting, Status }

pub data End { at: Duration, status: Status? }

pub type Member {
  pub readonly id: Id,
  pub readonly name: Text,
  pub readonly is_stopped: Bool = false,
  pub readonly left_group_at: Duration? = none,
  pub readonly end: End? = none,
}

pub fn Member.new(id: Id, name: Str) -> Member { Member { id, name } }

pub fn Member.remains(self) -> Bool { @end is none }

// A status can come later than the end, when a zombie is orphaned and the wrapper reaps it.
pub fn Member.note_end(edit self, at: Duration, status: Status?) {
  @is_stopped = false
  @end = End { at: @end?.at else at, status: @end?.status else status }
}

// Returns none if the pid is free, or now belongs to another process.
pub fn Member.find_in(self, look: Look) -> read Sighting? {
  from look

  sighting = try look.sightings.get(@id.pid)
  if sighting.id == @id { sighting } else { none }
}

pub fn Member.observe(edit self, look: Look, home_group: Int) {
  sighting = @find_in(look) else {
    if not look.hidden.has(@id.pid) { @note_end(look.at, none) }
    return
  }

  if sighting.state is :ended(status) { return @note_end(look.at, status) }
  @name = sighting.name
  @is_stopped = sighting.state is :stopped
  if sighting.group != home_group and @left_group_at is none { @left_group_at = look.at }
}
