// Turns a finished run into what its report says: a timeline, and how each process ended.
import format { Flat }
import json { Json }
import time { Seconds }
import unix { SignalKind }
import ./ladder { signal_name }
import ./member { Member }
import ./outcome { Outcome }
import ./process { Status }

pub type Ending = natural | forced | spared | survived

// `status` is none unless the supervisor was the process's parent when it ended.
pub data Entry {
  pid: Int,
  name: Text,
  ending: Ending,
  step: Int?,
  was_killed_by_step: Bool,
  status: Status?,
  left_group: Bool,
  refused_signal: Bool,
}

pub data Rung { step: Int, signal: Text, grace: Seconds }
pub data Interrupt { signal: Text }
pub data Subject { pid: Int, name: Text }
pub data Sent { pid: Int, name: Text, step: Int, signal: Text }
pub data Ended { pid: Int, name: Text, status: Status? }

pub type Happening =
  | started(Subject)
  | left_group(Subject)
  | spared(Subject)
  | deadline
  | linger
  | interrupted(Interrupt)
  | step(Rung)
  | signaled(Sent)
  | refused(Sent)
  | woken(Subject)
  | ended(Ended)
  | finished

pub Happening is Json { tag = :member("event") }

pub data Event { at: Seconds, what: Flat<Happening> }

fn Event.new(at: Duration, what: Happening) -> Event { Event { at, what: Flat(what) } }

pub data Report {
  exit_code: u8,
  steps: List<Rung>,       // These are the steps that were taken.
  processes: List<Entry>,  // The command comes first.
  unlisted: Int,           // This many more ended naturally.
  has_unseen_survivors: Bool,
  timeline: List<Event>,
}

pub Report is Json

pub fn Report.json(self) -> Text { json.pretty(json.encode(self)) + "\n" }

pub fn signal_name_of(number: Int) -> Text {
  if SignalKind.of_number(number) is some(kind) { signal_name(kind) } else { "signal {number}" }
}

fn entry_of(member: Member) -> Entry {
  fate = member.fate()
  Entry {
    pid: member.id.pid,
    name: member.name,
    ending: match fate {
      :natural => :natural
      :killed_by(_) | :ended_after(_) => :forced
      :spared => :spared
      :survived => :survived
    },
    step: if fate is :killed_by(step) | :ended_after(step) { step } else { none },
    was_killed_by_step: fate is :killed_by(_),
    status: member.status(),
    left_group: member.left_group_at is not none,
    refused_signal: not member.refused.is_empty(),
  }
}

fn events_of(member: Member) -> List<Event> {
  var events = List<Event>()
  pid = Int(member.id.pid)
  name = member.name
  if member.left_group_at is some(at) { events.push(Event(at, :left_group(Subject { pid, name }))) }
  if member.spared_at is some(at) { events.push(Event(at, :spared(Subject { pid, name }))) }

  for signal in member.received {
    sent = Sent { pid, name, step: signal.step, signal: signal_name(signal.kind) }
    events.push(Event(signal.at, :signaled(sent)))
  }

  for signal in member.refused {
    sent = Sent { pid, name, step: signal.step, signal: signal_name(signal.kind) }
    events.push(Event(signal.at, :refused(sent)))
  }

  for wake in member.wakes { events.push(Event(wake.at, :woken(Subject { pid, name }))) }

  if member.end is some(end) {
    events.push(Event(end.at, :ended(Ended { pid, name, status: end.status })))
  }

  events
}

pub fn Report.of(outcome: Outcome, preserve_status: Bool = false) -> Report {
  claim result.exit_code == outcome.exit_code(preserve_status)

  family = outcome.family
  command = Subject { pid: family.command().id.pid, name: family.command().name }
  var timeline: List<Event> = [Event(0s, :started(command))], steps = List<Rung>()
  if outcome.trigger is some(trigger) {
    timeline.push(Event(trigger.at, match trigger.cause {
      :deadline => :deadline
      :linger => :linger
      :interrupt(kind) => :interrupted(Interrupt { signal: signal_name(kind) })
    }))
  }

  for taken in outcome.steps {
    rung = Rung {
      step: taken.number,
      signal: signal_name(taken.step.signal),
      grace: taken.step.grace,
    }

    steps.push(rung)
    timeline.push(Event(taken.at, :step(rung)))
  }

  for member in family.members { timeline.append(events_of(member)) }
  timeline.push(Event(outcome.ended_at, :finished))
  timeline.sort_by_int(event => event.at.micros())
  Report {
    exit_code: outcome.exit_code(preserve_status),
    steps,
    processes: family.members.map(entry_of),
    unlisted: family.unlisted,
    has_unseen_survivors: not family.is_gone() and not family.has_remaining_member(),
    timeline,
  }
}
