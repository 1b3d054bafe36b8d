// Words a report for a person.
import time
import unicode
import ./process { Status }
import ./report { Entry, Happening, Report, signal_name_of }

fn describe_status(status: Status?) -> Text {
  match status {
    some(:exited(code)) => "exited with {code}"
    some(:killed(number)) => "was killed by {signal_name_of(number)}"
    none => "ended"
  }
}

fn describe_event(what: Happening) -> Text {
  match what {
    :started(it) => "started {it.name}[{it.pid}]"
    :left_group(it) => "{it.name}[{it.pid}] left the process group"
    :spared(it) => "spared {it.name}[{it.pid}]"
    :deadline => "the deadline passed"
    :linger => "the leftovers' time ran out"
    :interrupted(it) => "the wrapper received {it.signal}"
    :step(rung) if rung.signal == "KILL" => "step {rung.step}: KILL"
    :step(rung) =>
      "step {rung.step}: {rung.signal}, with {time.format_duration(rung.grace)} of grace"
    :signaled(it) => "sent {it.signal} to {it.name}[{it.pid}]"
    :refused(it) => "couldn't send {it.signal} to {it.name}[{it.pid}]"
    :woken(it) => "woke {it.name}[{it.pid}], which was stopped"
    :ended(it) => "{it.name}[{it.pid}] {describe_status(it.status)}"
    :finished => "finished"
  }
}

fn describe_ending(entry: Entry, report: Report) -> Text {
  refusal = if entry.refused_signal { ", and couldn't be signaled" } else { "" }
  if entry.ending is :spared { return "was left running" }
  if entry.ending is :survived { return "is still running{refusal}" }
  number = entry.step else return describe_status(entry.status) + refusal
  step = "step {number} ({report.steps[number - 1].signal})"
  if entry.was_killed_by_step { return "was killed by {step}" }
  "{describe_status(entry.status)} after {step}{refusal}"
}

fn indented_table(rows: [List<Text>]) -> Text {
  unicode.format_table(rows, [:right]).lines().map(line => "  {line}\n").join("")
}

pub fn render(report: Report) -> Text {
  command = report.processes[0]
  var text = "escalate: {command.ending.name}: the command {describe_ending(command, report)}\n"

  text.add("timeline:\n")
  text.add(indented_table(report.timeline.map(event => [
    "{event.at.float_seconds().to_fixed(3)}s",
    describe_event(event.what.value),
  ])))

  text.add("processes:\n")
  text.add(indented_table(report.processes.map(entry => [
    "{entry.pid}",
    entry.name,
    entry.ending.name,
    describe_ending(entry, report),
  ])))

  if report.unlisted > 0 {
    text.add("  and {report.unlisted} more that ended naturally\n")
  }

  survivors = report.processes.count(entry => entry.ending is :survived)
  if survivors > 0 {
    text.add("warning: {survivors.with_noun("process", "processes")} outlasted the ladder\n")
  }

  if report.has_unseen_survivors {
    text.add("warning: something outlasted the ladder, but couldn't be found in /proc\n")
  }

  text
}
