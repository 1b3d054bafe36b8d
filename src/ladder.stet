// A ladder is the list of signals that an overdue command gets, each with its grace period.
import time
import unix { SignalKind }

pub type Grace = Duration where it >= 0s
pub data Step { signal: SignalKind, grace: Grace }
pub type Ladder = List<Step> where it.size > 0

pub type LadderError =
  | unknown_signal(Text)
  | only_suspends(SignalKind)
  | missing_grace(SignalKind)
  | bad_grace(Text)
  | step_after_kill

pub fn LadderError.message(self) -> Text {
  match self {
    :unknown_signal(name) => "\"{name}\" isn't a signal"
    :only_suspends(signal) =>
      "{signal_name(signal)} can't be a step, as stopped processes are woken"
    :missing_grace(signal) =>
      "{signal_name(signal)} needs a grace period, as in {signal_name(signal)}:5s"
    :bad_grace(text) => "\"{text}\" isn't a grace period, such as 250ms, 5s or 1m30s"
    :step_after_kill => "no step can follow KILL"
  }
}

pub fn signal_name(signal: SignalKind) -> Text { signal.name.upper_ascii() }

// Accepts TERM, SIGTERM, term and 15.
fn parse_signal(text: Str) -> SignalKind? {
  if text.parse_digits(10) is some(number) { return SignalKind.of_number(number) }
  name = text.lower_ascii()
  SignalKind.from_name(name.trim_prefix("sig"))
}

fn parse_step(text: Str) -> Step {
  (name, length) = text.cut(':')
  signal = parse_signal(name) else fail LadderError.unknown_signal(name)
  if signal is :stop | :tstp | :ttin | :ttou { fail LadderError.only_suspends(signal) }

  // Nothing can clean up after KILL, so its grace period may be left out.
  if signal is :kill and length is none { return Step { signal, grace: 0s } }

  written = length else fail LadderError.missing_grace(signal)
  grace = time.parse_duration(written) else fail LadderError.bad_grace(written)
  if grace < 0s { fail LadderError.bad_grace(written) }
  Step { signal, grace }
}

// Reads a ladder such as "INT:2s,TERM:10s,KILL".
pub fn parse(text: Str) -> Ladder {
  var steps = List<Step>()
  for part in text.split(',') {
    if steps.last()?.signal == :kill { fail LadderError.step_after_kill }
    steps.push(parse_step(part.trim()))
  }

  steps
}
