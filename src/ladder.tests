test "a ladder keeps its steps in the order written" {
  expect parse("INT:250ms, TERM:1m30s,KILL") == [
    Step { signal: :int, grace: 250ms },
    Step { signal: :term, grace: 90s },
    Step { signal: :kill, grace: 0s },
  ]
}

test "a signal has several spellings" {
  expect parse("{each("TERM", "SIGTERM", "term", "15")}:1s") == [Step { signal: :term, grace: 1s }]
}

test "a signal may be repeated, and a grace period may be zero" {
  expect parse("INT:0s,INT:0s").size == 2
}

type Spelling = name | prefixed | lower_case | number

test "any ladder reads back as it was written" (rungs: List<(SignalKind, Spelling, u32)>) {
  var steps = List<Step>(), parts = List<Text>()
  for (signal, spelling, ms) in rungs {
    name = match spelling {
      :name => signal.name.upper_ascii()
      :prefixed => "SIG{signal.name.upper_ascii()}"
      :lower_case => "{signal.name}"
      :number => "{signal.number}"
    }

    steps.push(Step { signal, grace: Duration.from_ms(ms) })
    parts.push("{name}:{ms}ms")
  }

  is_refused = steps.is_empty()
    or steps.any(step => step.signal is :stop | :tstp | :ttin | :ttou)
    or steps[..steps.size - 1].any(step => step.signal is :kill)
  if is_refused {
    expect parse(parts.join(",")) fails _
  } else {
    expect parse(parts.join(",")) == steps
  }
}

test "a ladder that makes no sense is refused" {
  expect parse("") fails LadderError.unknown_signal("")
  expect parse("TERM:1s,") fails LadderError.unknown_signal("")
  expect parse("TREM:1s") fails LadderError.unknown_signal("TREM")
  expect parse("0:1s") fails LadderError.unknown_signal("0")
  expect parse("TERM") fails LadderError.missing_grace(:term)
  expect parse("TERM:soon") fails LadderError.bad_grace("soon")
  expect parse("TERM:-1s") fails LadderError.bad_grace("-1s")
  expect parse("STOP:1s") fails LadderError.only_suspends(:stop)
  expect parse("KILL,TERM:1s") fails LadderError.step_after_kill
}

test "any text is either a ladder or refused with a message" (text: Text) {
  steps = parse(text) catch e {
    expect not e.message().is_empty()
    return
  }

  expect steps.size == text.count(",") + 1
}
